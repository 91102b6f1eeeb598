# Notes

## Open questions about the spec
None.

## Rules that must always hold
1. The same moves give the same case, whatever order they arrive in.
2. Sending a move again changes nothing.
3. My approval covers only the estimate that I had seen, and no more money than it named.
4. Work and spending that I recorded are never erased, however late a cancellation comes.
5. A cancellation and an approval that crossed are shown as a clash. A cancellation is set aside
   only when a district officer upholds an approval over it.
6. A move counts for nothing until every move that its author had seen has arrived.
7. Nobody can make a move in my name, or read or touch another district's cases.
8. Short of a full or failing store, nobody else's uploads can get my first ten moves on a case
   refused.
9. Once a resolution has gone against an estimate, the case isn't approved on it until a district
   officer who knew of that approves or upholds it.
10. A record never counts for more than it first said, and is never ratified for more than a
    district officer saw when ratifying it.
11. Only I or a district officer can correct my record, and what I first recorded is always shown
    and counted in `recorded`.
12. Urgent work is covered only by an approval whose signer had seen that work.
13. An approval never undoes a district officer's ruling on urgent work.
14. No admin can shut out, or set the password of, an admin who was added later.
15. Urgent work is never covered for more than an officer saw when approving it.
16. A record that costs anything is covered only if it fits its estimate together with all the other
    spending that isn't declined and wasn't recorded in sight of it.

## Other rules

Moves
- A move's signer is the account that uploads it, so one device can't carry another person's moves.
- A move that names a lost move stays held, and nobody can dismiss it. Its author can make it again
  without the lost one. If that does turn up, spending that was recorded again appears twice, until
  one of the records is withdrawn.
- A signer is believed about what they had seen, and needn't name their own last move. So leaving
  out a cancellation passes for good faith, and an officer can end a clash with a rejection by
  approving again and naming only the rejection.
- A move that its author had no right to make is kept and shown as void, so that it holds up
  nothing. Only a move in another's name, or a request that isn't a clinic's, is refused (403).
  That comes before a 409 for any move in the same batch.
- Naming an estimate, a decision or work in `act` doesn't count as having seen it. `seen` has to
  lead to it.
- A move that names a move of another case or district is held for ever.
- A void move's `reason` is the first that applies of `not_allowed`, `estimate_not_seen`,
  `already_cancelled`, `estimate_overruled`, `no_clash_seen`, `not_a_side`, `work_not_seen`,
  `already_covered`, `not_own_work` and `above_record`.
- Stored cases are judged by today's rules, whenever their moves were made.

Decisions
- A decision replaces those that its signer had seen. A rejection can be reconsidered, and an
  approval or a resolution can be followed by another decision. A decision made in sight of a
  cancelled case is void.
- Decisions that crossed clash if one approves an estimate and the other does anything else. A
  rejection and a cancellation agree, and the case is cancelled.
- An ordinary decision made in sight of a clash becomes one of its sides.
- A resolution settles only what its signer had seen, so a later arrival can reopen the clash.
- A resolution that upholds a rejection counts as upholding a cancellation if any side of its clash
  was a cancellation, or a resolution that counts as one.
- A resolution goes against an estimate if a side of its clash approved or upheld that estimate, and
  the resolution upheld something that disagrees.
- An `officer`'s approval is void, as `estimate_overruled`, if they had seen a resolution go against
  that estimate. It isn't if, for each such resolution, they had also seen a district officer who
  knew of it approve or uphold that estimate, by a move that isn't void. That frees the estimate
  even if it's later overruled. A district officer may always approve it, and a new estimate of the
  same amount is another estimate.
- A resolution overrules the decisions that its signer had seen and that disagree with it. It spares
  those from before the clash: any that every side had seen, or that a side it agrees with replaced.
- For work, an overruled decision counts as never made, so overruling a resolution undoes its own
  overruling. It has still gone against its estimates. If resolutions crossed, a decision isn't
  overruled while one of them upholds it.
- A new estimate withdraws nothing. An earlier approval stands, for the earlier estimate.

Work
- Work is in good faith if, as far as its author could see, its estimate was the approved one and
  had room for the cost that they first gave. The corrections that they had seen count, and what a
  corrector had seen doesn't. An approval that they hadn't seen covers it only if it's urgent.
- `over_estimate` is lifted while the records that put it over, itself included, fit at their
  present amounts. The work is then in good faith. That goes for a record that's corrected to 0 and
  finished too, but one that said 0 from the start is never over the estimate.
- The other records that put it over are those that its author saw counting against the estimate for
  more than 0. One that was declined only afterwards is still among them. One that they saw declined
  or at 0 isn't, even if it counts again later.
- Work in good faith needs ratification if a rejection, a cancellation or another estimate's
  approval crossed it and wasn't overruled, or if its own approval was overruled. Otherwise, a
  decision whose signer had seen the work leaves it covered.
- Work that isn't in good faith is kept, counted and marked `unauthorized`, unless it's urgent and
  is approved afterwards. A district officer can still ratify or decline it.
- An estimate prices the whole repair. All spending on the case counts against it at present
  amounts, unless it's declined. If records in good faith crossed and overspend together, each needs
  ratification, in full. So does work in good faith that no longer fits after a correction.
- A ruling on work that its signer could see was covered is void, unless the work is urgent. Any
  other stands whatever arrives later, until a ruling that has seen it replaces it. Rulings that
  cross and disagree leave the work disputed, with no `reason`.
- A ruling is about the amount that its signer could see. Ratified work is `disputed`, as
  `amount_changed`, while its present amount is above what every standing ratification's signer
  could see. So is declined work, while it's below what every standing decline's signer could see.
- A case `needs` ratification while any work is `needs_ratification`, `unauthorized` or `disputed`.
- Unauthorized work's `reason` is what its author saw (`no_approval_seen`, `saw_rejection`,
  `saw_cancellation` or `saw_clash`), or else `other_estimate`, or else `over_estimate`. For work
  that needs ratification, it's the first that applies of `crossed_a_decision`, `approval_overruled`
  and `crossed_other_spending`.
- A case `is_finished` only if a record that's finished at present has a standing other than
  `declined`.

Urgent work
- A record is urgent if its author had seen no decision that counts. Until it's approved, ruled on
  or withdrawn, it's `unauthorized` as `no_approval_seen`.
- It's `covered` once someone who had seen it approves the estimate that it names, by an `approve`
  move. That approval mustn't be void or overruled, made in sight of a clash, or crossed by a
  rejection, a cancellation or another estimate's approval that wasn't overruled. Otherwise, a
  decision whose signer had seen the approval leaves the record covered.
- That approval covers it only while its present amount is no more than the signer could see,
  counting the corrections that they had seen. One approval that passes all of this is enough.
- A resolution that crossed the approval stops it from covering the record if it upheld a rejection,
  a cancellation or another estimate, and wasn't overruled itself.
- The record has just the room that work approved beforehand has. It has to fit its estimate
  together with every other record on the case, at present amounts, whatever estimate that names, if
  any. Only records that are `declined`, or whose authors had seen it, are left out, so unauthorized
  and ratified ones take room. A record that's at 0 always fits.
- A record that doesn't fit, or that no approval covers, stays `unauthorized` as `no_approval_seen`,
  in full, until that changes or a district officer rules on it. So an approval never covers urgent
  work that costs more than its estimate.
- A ruling sets its standing, whether that came before an approval or after.

Corrections
- A correction is void unless its signer is a technician or a district officer (`not_allowed`), had
  seen the record (`work_not_seen`), is its author if they're a technician (`not_own_work`), and
  gives no more than it first said (`above_record`). The case's status makes no difference.
- A correction replaces those of the same record that its signer had seen, but a technician's never
  replaces a district officer's.
- A record's present amount is the lowest among the corrections that stand, and it's finished only
  if they all say so. With none, it keeps its own figures.
- A record whose corrections leave it at 0 and not finished is `withdrawn`, whatever else applies.
  It has no `reason`, and needs no ratification. A later correction can bring it back.
- A withdrawn record may be ruled on, and the ruling is about 0. So if the record is then corrected
  upward, a ratification leaves it disputed, and a decline leaves it declined.
- A correction is no decision, and a decision that crossed only the correction changes nothing.
- `spending.recorded` and `spending.held` total what records first said. The totals by standing use
  present amounts, and with `corrected` they add up to `recorded`.

People
- Technicians give estimates and record work. Everyone in a district can read all of its cases.
- A post never changes, and an account is never removed. Someone who changes job gets a new account.
- Someone who is shut out can't upload, and the moves that they had uploaded stand.
- An admin has no post, but sets passwords, and so could sign in as anyone.
- An admin can shut out, let back in and reset any person, and any admin who was added earlier. On
  themselves or a later admin, those routes give 403 `outranked`. Admins whom an older release
  added, before admins had ranks, are equals, so it takes a new admin to manage one of them.
- An admin's name is any that `ADMIN_NAME` can take: up to 64 bytes, with no slash or invisible
  character. Capitals make no difference to it, so `Grace` is taken if `grace` is.
- Names of people, districts and clinics have 1 to 64 lower-case letters, digits or hyphens.

Sizes
- A batch has at most 200 moves and 2 MB. A note has 1 to 2,000 bytes, with no control characters
  but newlines. An amount is at most 10^12 kwacha.
- A new move whose note has any of U+0080 to U+009F gets 400, ahead of any 403 or 409 for a move of
  its batch. One that the sender's district has already saved still counts, and can be sent again.
- A case with 500 moves or more is full. It refuses a new move, with 409 `case_full`, only if its
  author already has ten or more in it. Void and held moves count.
- A person has at most 100 moves in one case and 20,000 in all, and then gets 409 `too_many_moves`.
- A person's saved moves total at most 10,000,000 bytes of canonical JSON, void and held ones
  included. A new move that would pass that gets 409 `too_many_bytes`.
- A batch is refused for its first move that doesn't fit, counting the moves before it. That move
  gets the first that applies of `case_full`, `too_many_moves` and `too_many_bytes`.
- At these limits, the order of arrival does decide which moves get in.
- A repeat is always accepted, and uses no room. Data that's already past a limit is all kept.
