# Notes

## Open questions about the spec
None.

## Rules that must always hold
1. The same moves give the same case, whatever order they arrive in.
2. Sending a move again changes nothing.
3. My approval covers only the estimate that I had seen, and no more money than it named.
4. Work and spending that I recorded are never erased, however late a cancellation comes. Only I or
   a district officer can correct my record, and what I first recorded is always shown and counted
   in `recorded`.
5. A cancellation and an approval that crossed are shown as a clash. A cancellation is set aside
   only when a district officer upholds an approval over it.
6. A move counts for nothing until every move that its author had seen has arrived.
7. Nobody can make a move in my name, or read or touch another district's cases.
8. Short of a full or failing store, nobody else's uploads can get my first ten moves on a case
   refused.
9. Once a resolution has gone against an estimate, the case isn't approved on it until a district
   officer who knew of that approves or upholds it.
10. A record never counts for more than it first said, and is never ratified for more than a
    district officer saw when ratifying it.
11. Urgent work is covered only by an approval whose signer had seen that work, and never for more
    than they saw.
12. An approval never undoes a district officer's ruling on urgent work.
13. A record is covered only if it *fits*: it costs nothing, or its estimate has room for it and for
    all the case's other spending that isn't declined and wasn't recorded in sight of it. That goes
    by present amounts, whatever estimate the other records name, if any.
14. No admin can shut out, or set the password of, an admin who was added later.

## Other rules
These add to those in README.md, and use its terms.

Moves
- A move's signer is the account that uploads it, so one device can't carry another person's moves.
- A void move is kept and shown, so that it holds up nothing. Only a move in another's name, or a
  request that isn't a clinic's, is refused (403).
- A move that names a lost move stays held, and nobody can dismiss it. So does one that names a move
  of another case or district. Its author can make it again without that one. If a lost move does
  turn up, spending that was recorded again appears twice, until one of the records is withdrawn.
- A signer had seen just the moves that `seen` leads to, and the request. Naming a move in `act`
  doesn't count, and they needn't name their own last move. So leaving out a cancellation passes for
  good faith, and an officer can end a clash with a rejection by approving again and naming only the
  rejection.
- A void move's `reason` is the first that applies of `not_allowed`, `estimate_not_seen`,
  `already_cancelled`, `estimate_overruled`, `no_clash_seen`, `not_a_side`, `work_not_seen`,
  `already_covered`, `not_own_work` and `above_record`.
- Stored cases are judged by today's rules, whenever their moves were made.

Decisions
- A rejection can be reconsidered, and an approval or a resolution can be followed by another
  decision. But a decision made in sight of a cancelled case is void.
- A rejection and a cancellation that crossed agree, and the case is cancelled.
- A new estimate withdraws nothing. An earlier approval stands, for the earlier estimate.
- An ordinary decision made in sight of a clash replaces nothing, and becomes one of its sides.
- A resolution settles only what its signer had seen, so a later arrival can reopen the clash.
- A resolution that upholds a rejection counts as upholding a cancellation if any side of its clash
  was a cancellation, or a resolution that counts as one.
- A resolution *goes against* an estimate if a side of its clash approved or upheld that estimate,
  and the resolution upheld something that disagrees.
- An `officer`'s approval is void, as `estimate_overruled`, if they had seen a resolution go against
  that estimate. It isn't if, for each such resolution, they had also seen a district officer who
  knew of it approve or uphold that estimate, by a move that isn't void. That frees the estimate
  even if it's later overruled. A district officer may always approve it, and a new estimate of the
  same amount is another estimate.
- A resolution *overrules* the decisions that its signer had seen and that disagree with it. It
  spares those from before the clash: any that every side had seen, or that a side it agrees with
  replaced. If resolutions crossed, a decision isn't overruled while one of them upholds it.
- For work, an overruled decision counts as never made, so overruling a resolution undoes its own
  overruling. It has still gone against its estimates.
- A move on an estimate is *opposed* if a decision that wasn't overruled crossed it, and is or
  upholds a rejection, a cancellation or another estimate's approval. So a decision whose signer had
  seen the move doesn't oppose it.

Work
- Good faith goes by the cost that the author first gave. The corrections and rulings that they had
  seen count, and what a corrector had seen doesn't.
- Unauthorized work's `reason` is what its author saw (`no_approval_seen`, `saw_rejection`,
  `saw_cancellation` or `saw_clash`), or else `other_estimate`, or else `over_estimate`.
- `over_estimate` is lifted while the record and those that put it over are within the estimate at
  their present amounts. The work is then in good faith. That goes for a record that's corrected to
  0 and finished too, but one that said 0 from the start is never over the estimate.
- The records that put it over are those that its author saw counting against the estimate for more
  than 0. One that was declined only afterwards is still among them. One that they saw declined or
  at 0 isn't, even if it counts again later.
- Work in good faith needs ratification, in full, for the first `reason` that applies: it's opposed
  (`crossed_a_decision`), each approval of its estimate that its author had seen was overruled
  (`approval_overruled`), or it doesn't fit (`crossed_other_spending`). Otherwise it's covered.
- Urgent work is covered if it fits, and any one `approve` move passes rule 11 for the estimate that
  it names. That goes by the corrections that its signer had seen. The approval mustn't be void,
  overruled, opposed or made in sight of a clash. Otherwise the record is `unauthorized` as
  `no_approval_seen`, in full. A void decision doesn't stop work from being urgent.
- A case `is_finished` only if a record that's finished at present has a standing other than
  `declined`.

Rulings
- A ruling on work that its signer could see was covered is void, unless the work is urgent. Any
  other sets the record's standing whatever arrives later, until a ruling that has seen it replaces
  it. Work that's disputed because rulings disagree has no `reason`.
- A ruling is about the amount that its signer could see. Ratified work is `disputed`, as
  `amount_changed`, while its present amount is above what every standing ratification's signer
  could see. So is declined work, while it's below what every standing decline's signer could see.

Corrections
- A correction is void unless its signer is a technician or a district officer (`not_allowed`), had
  seen the record (`work_not_seen`), is its author if they're a technician (`not_own_work`), and
  gives no more than it first said (`above_record`). The case's status makes no difference.
- A correction replaces those of the same record that its signer had seen, but a technician's never
  replaces a district officer's.
- A record's present amount is the lowest among the corrections that stand, and it's finished only
  if they all say so. With none, it keeps its own figures.
- A withdrawn record is `withdrawn` whatever else applies, and has no `reason`. A later correction
  can bring it back. It may be ruled on, and the ruling is about 0. So if it's then corrected
  upward, a ratification leaves it disputed, and a decline leaves it declined.
- A correction is no decision, and a decision that crossed only the correction changes nothing.
- `spending.held` totals what technicians' held records first said.

People
- Everyone in a district can read all of its cases.
- A post never changes, and an account is never removed, so its name stays taken. Someone who
  changes job gets a new account.
- Someone who is shut out can't upload, and the moves that they had uploaded stand.
- An admin has no post, but sets passwords, and so could sign in as anyone.
- An admin who tries to manage themselves or a later admin gets 403 `outranked`. Admins whom an
  older release added, before admins had ranks, are equals, so it takes a new admin to manage one.
- An admin's name is any that `ADMIN_NAME` can take: up to 64 bytes, with no slash or invisible
  character. Capitals make no difference to it, so `Grace` is taken if `grace` is.
- Names of people, districts and clinics have 1 to 64 lower-case letters, digits or hyphens.

Sizes and quotas
- A batch has at most 200 moves and 2 MB. An amount is at most 10^12 kwacha.
- A note has 1 to 2,000 bytes, with no control characters but newlines. A move with U+0080 to U+009F
  that the sender's district has already saved still counts, and can be sent again.
- A case with 500 moves or more is full. It refuses a new move, with 409 `case_full`, only if its
  author already has ten or more in it.
- A person has at most 100 moves in one case and 20,000 in all, and then gets 409 `too_many_moves`.
- A person's saved moves total at most 10,000,000 bytes of canonical JSON. A new move that would
  pass that gets 409 `too_many_bytes`.
- Void and held moves count toward each quota. A repeat is always accepted, and uses no room. Data
  that's already past a limit is all kept.
- A 400 for any move's note comes before a 403 for any move of its batch, and that before a 409. The
  409 is for the first move that passes a quota, counting the moves before it, and is the first that
  applies of `case_full`, `too_many_moves` and `too_many_bytes`.
- At these limits, the order of arrival does decide which moves get in.
- A page of `GET /cases` has up to 50 cases, or its `limit`, which is from 1 to 200.
