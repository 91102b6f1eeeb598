# Reviews

These describe the program as it was. Their four bugs have since been settled, and so has the first
question of each. NOTES.md has today's rules.

## 2027-01-09, at 67d1d99

Three bugs, none of which loses data or covers more than an estimate named. Below, Thoko and
Yamikani are technicians, Grace and Blessings are officers, and Chifundo is the district officer.
Each case starts with a request and an estimate of 90,000. Unless it says otherwise, a move has seen
all the earlier ones, and names that estimate.

### What I tried, on the built server
- 20,000 random cases, uploaded out of order, against a new model written from NOTES.md and the
  code. Status, standing decisions, void moves and records all agreed, but for bug 2 in 88 cases.
- By hand: crossed and reopened resolutions, corrections against rulings, urgent work at the
  estimate's limit, and README.md's example.
- Ids of notes with every allowed code point, odd numbers, nulls, unknown and repeated fields, odd
  names and passwords, and bad list queries.
- Strangers, an admin, another district, and old tokens after a reset or being shut out.
- Eight uploaders racing with repeats through three kills: nothing acknowledged was lost or saved
  twice. A second server on the same data, or a log that's cut short, refuses to start. With memory
  full, new moves get 507, and repeats, reads and a restart still work.
- 2 MB batches, a batch across twelve large cases, and the slowest cases of 500 and 2,500 moves that
  I could make.

### Bugs
1. **An unauthorized record stops urgent work that fits from being covered.**
   - Input: Thoko records 850,000. Yamikani records 30,000. Grace approves.
   - Right answer: Thoko's record is `unauthorized`, and Yamikani's is `covered`. The ticket on
     urgent work covers it, and 30,000 of 90,000 keeps rule 3. Question 2 in NOTES.md says that
     unauthorized spending takes no room from urgent work, and that only what rule 3 needs counts.
   - What it did: both are `unauthorized` as `no_approval_seen`, and `covered` is 0. Yamikani's
     becomes `covered` once Chifundo ratifies the 850,000.
   - NOTES.md disagrees with itself here. Its rule under "Urgent work", on "records that approvals
     would cover if they had room", gives the program's answer. One of the two has to change.
2. **Urgent work is covered though it doesn't fit beside approved work that crossed it.**
   - Input: Thoko records 60,000, and Grace approves, each having seen only the estimate. Yamikani
     records 60,000, having seen Grace's approval but not Thoko's record. Blessings approves.
   - Right answer: Thoko's record stays `unauthorized` as `no_approval_seen`. By that same rule
     under "Urgent work", it has to fit together with Yamikani's, which Grace's approval would cover
     if it had room. They come to 120,000.
   - What it did: Thoko's is `covered`, and Yamikani's `needs_ratification` as
     `crossed_other_spending`. So the work that waited for approval loses its room to the work that
     didn't.
3. **A note can hold control characters other than newlines.** This one is minor.
   - Input: a request whose `note` is `"a\u0085\u009b"`.
   - Right answer: 400, since NOTES.md allows "no control characters but newlines".
   - What it did: 200, and the move was saved. All of U+0080 to U+009F get in. The ids are right.

### For the owner to decide
The program does each of these as NOTES.md or README.md says, but each could hurt someone.

1. **Ratifying one urgent record can cover another that nobody ruled on.** Thoko and Yamikani each
   record 60,000, having seen only the estimate, and Grace approves. Neither is covered. Chifundo
   ratifies one. The other turns `covered`, and the case needs nothing, with 120,000 accepted on an
   estimate of 90,000.
2. **Approving a second, larger estimate can take cover away.** Thoko records 60,000. Yamikani, who
   has seen only the request, estimates 200,000 and records 100,000 on that. Grace approves the
   first estimate, which covers Thoko, and then the second. Thoko's record goes back to
   `unauthorized`, though each record fits its estimate and both fit the second. The ticket says
   that a decision made in sight of the approval leaves the record covered.
3. **Other people's void moves can leave a district officer unable to finish a case.** Thoko makes
   11 records that name no estimate, and five accounts of another clinic fill the case to 500 with
   void cancellations. Chifundo's eleventh ruling gets 409 `case_full`, so the case needs
   ratification until another district officer's account rules. If he sends all 11 in one batch,
   none is saved.
4. **Anyone in the district can leave a case needing `missing_moves` for ever.** It takes one move
   that names a made-up id, even from another clinic, and nobody can dismiss it. A made-up `case`
   adds an `awaiting_request` case to the list in the same way.
5. **Officers can get round a clash or a resolution.** When Blessings's rejection crosses Grace's
   approval, Grace can approve again and name only the rejection, and the case is `approved` with no
   resolution. If Chifundo has upheld the rejection, she can approve a new estimate of the same
   amount, and work on it is `covered`.
6. **A technician is believed about what he had seen.** If he leaves out a cancellation, his work
   shows as done in good faith. It does still need ratification.
7. **A few very large cases can stop a district's list.** With 300 accounts, four cases of 2,500
   moves took 3 to 6 s each to show, and `GET /cases` took 17 s. Twelve such lists at once all got
   504, on four cores. At 500 moves, the same kinds of case took under 0.1 s.

## 2027-01-09, a second review, at 3864890

This looked where the review above didn't, and found one more bug. The code hasn't changed, so that
review's three are still open. The people and the start of each case are as above, and Mercy is of
the clinic.

### What I tried, on the built server
- Data written by four earlier releases, some of it past today's quota. Every move, session and
  `recorded` total survived. Going back after a correction is refused, and loses nothing.
- 6,000 random cases, with no model. A download sent to a second server gave the same case, and
  paged lists by `status` and `needs` agreed with the cases. A district officer could always bring
  a case to need nothing. In 20,000 further moves, cover was lost only as NOTES.md says.
- Being shut out, reset or logged out halfway through sending a batch, which saved nothing. Racing
  for one name, similar names, a reused idempotency key, and a second admin.
- Data reached through a link, replaced or removed while in use, with a bit flipped, and in a file
  that can't grow. No move was acknowledged that wasn't saved, and damaged data didn't open.
- README.md's figure for memory, with four shapes of full quota. The worst took 38 MB an account.
- Up to 400 readers at once, while another district uploaded and always got 200. A case of 2,500
  moves with 1.25 million `missing` ids was shown in 1.3 s.

### Bugs
1. **Nobody can shut out an admin, or take back a stolen admin account.**
   - Input: start as README.md says, and add Grace. Someone who has learned the admin's password
     changes it, by `PUT /me/password`. The owner restarts with a new `ADMIN_PASSWORD`, and then
     with a new `ADMIN_NAME` too. That second admin sends `PUT /people/admin/access` with
     `{"is_allowed":false}`, and `PUT /people/admin/password`.
   - Right answer: one of those takes the first admin's access away. README.md gives both routes to
     an admin, with no exception. An admin can sign in as anyone, so rule 7 depends on being able
     to remove one who has left or been robbed.
   - What it did: the new `ADMIN_PASSWORD` was ignored, with no warning, and both calls got 403
     `outranked`. The thief signed in, reset Grace's password and approved an estimate in her name,
     and the case was `approved`. An admin who tries to shut out their own account gets 403 too.

### For the owner to decide
The program does each of these as NOTES.md or README.md says, but each could hurt someone.

1. **Urgent work can be covered for money that its approver saw withdrawn.** Thoko records 90,000
   and withdraws it. Grace approves, and Mercy cancels, both seeing nothing spent. Thoko corrects
   the record back to 90,000. It's `covered`, and the cancelled case needs nothing. After a
   ratification, that same correction would leave it disputed.
2. **An officer can undo a district officer's decision in full sight of it.** Chifundo rejects,
   Grace approves, and work is then `covered`, with no clash. Or Chifundo upholds an approval over
   Blessings's rejection, Blessings rejects again, and the case is `rejected`.
3. **Whoever lost a resolution can reopen it, even after the repair.** Grace approves, and Thoko
   finishes for 85,000. Chifundo upholds the approval over a cancellation that crossed both. Mercy
   cancels again with an empty `seen`. The case is a `clash` once more, and the 85,000 goes from
   `covered` to `needs_ratification`.
4. **90 MB an account leaves too little for reading cases that name many missing moves.** On 450 MB
   and four cores, five accounts filled two cases with moves that each named 500 made-up ids. Two
   `GET /cases` at once worked, but four at once all got 500, 503 or 507, three times running. With
   900 MB, or with real ids, eight at once worked.
