# Notes

## Open questions about the spec
1. **What becomes of work that wasn't done in good faith?** The spec speaks only of good faith.
   Such work is kept, counted and marked `unauthorized`. A district officer can still ratify or
   decline it, since the money has been spent.
2. **Is a move "signed" by a key?** Here the signer is the account that uploads it, so one device
   can't carry another person's moves. If a device is lost, or its account is shut out, moves that
   name its unsent moves stay held. They're shown with the case, and their authors can make them
   again without the lost move. If it does turn up, spending that was recorded again appears twice.
3. **Can a signer be believed about what they had seen?** They can't claim to have seen a move
   that didn't exist yet, but they can leave one out. Leaving out a cancellation passes for good
   faith. That work goes to ratification, and is never covered.
4. **Who may do what?** The spec names only clinics, officers and a district officer. Technicians
   were added, to give estimates and record work. Everyone in a district can read all of its cases.

## Rules that must always hold
1. The same moves give the same case, whatever order they arrive in.
2. Sending a move again changes nothing.
3. My approval covers only the estimate that I had seen, and no more money than it named.
4. Work and spending that I recorded are never erased, however late a cancellation comes.
5. A cancellation and an approval that crossed are shown as a clash, and only a district officer
   can overrule the cancellation.
6. A move counts for nothing until every move that its author had seen has arrived.
7. Nobody can make a move in my name, or read or touch another district's cases.
