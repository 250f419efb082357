# Notes

## Rules that must always hold
1. A receipt counts once, for one member, and the order in which records are entered changes nothing.
2. Excluded goods never advance a challenge, earn a point or raise a tier.
3. A late receipt never costs me points, and a bigger coupon never gains me any. A receipt without a
   coupon counts in full, whenever it was saved, and none earns or spends less than 0.
4. After a return, I have exactly the points that I'd have had if I had never bought those goods,
   and never more than before it. Nobody returns more than they bought.
5. Points are whole numbers, and the explained awards add up to my balance.
6. What I'm shown agrees with my statement. A comparison never differs from it on whether my receipt
   counted. A reconciliation's `earned` is its balance, and the items add up to the total `owed`.
7. Without `backdate=true`, no change to the program lowers my balance.
8. A record from a moment that has passed is never refused as being in the future.
9. No correction overpays me or takes back points that I earned, even when agents act at once.
   - None brings what I've been paid above what the item earns, or for goodwill above the bonus.
   - An agent's never leaves my total `owed` below 0, or brings an item's `corrected` above what it
     earns, whatever credits were entered.
   - If I've been paid more for a won challenge than its bonus, by any means, my reconciliation shows
     it. Taking that back never leaves me with less than the bonus.
10. A correction is never edited or withdrawn. Credits and corrections change no statement or
    comparison, and never stop a return, a withdrawal or a change to the program.
11. Only staff see my shopping. Only a manager changes the program, withdraws a record, takes points
    back or gives goodwill.
12. At least one admin always remains, and one who is removed stays out.

## Other rules

### Members, ids and times
- One server has one program, in one currency with two decimal places.
- Ids, departments and SKUs are 1 to 64 ASCII letters, digits, hyphens or underscores. Case is
  ignored. They're ordered as text, so r10 comes before r2.
- A member needs no registering. One who has no receipts, returns or activations gets 404 for a
  statement. A reconciliation only gets 404 if they have no credits or corrections either, whatever
  its `as_of`.
- A record can't be from the future or from before 2012, and a challenge can't begin before 2012.
- The future is judged by the server's clock, to the microsecond. `entered_at` is in whole
  milliseconds, so it can be just before a record's `at`. If the clock slips back by up to a minute,
  times up to the last write are still accepted, and count once the clock reaches them again.
- An admin can't remove their own account. Only the server's settings add an admin, and they don't
  add a removed one again.

### The program
- Without `?backdate=true`, these get 409 `changes_the_past`: replacing or deleting a challenge once
  any member has a receipt on or after its saved first day, saving or deleting terms once any has one
  on or after theirs, and changing the time zone once any receipt is saved. Sending just what's
  already saved never needs it. A `backdate` other than `true` or `false` gets 400.
- New terms take nothing from the last ones. Either list of exclusions may be empty, but terms that
  leave one out get 400.
- A higher tier can't have a lower bonus. A challenge must last long enough to reach its goal.
- Activations, credits and corrections outlast the withdrawal or deletion of the receipt or challenge
  that they name, and apply again if its id is used again.

### Receipts and returns
- At one moment, activations are replayed first, then receipts, then returns, each by id. Receipts
  from the same moment don't raise each other's tier.
- Goods that cost nothing make no visit and add no department. Goods whose rate is 0 still do, and
  take their share of a coupon.
- A `coupon` of null is no coupon. A receipt's purchase award gives its coupon's whole amount, even
  if the goods came to less. So does its reason in a challenge, if that's too little spend or none.
  The dates and a missing activation come first as reasons.
- The amounts that are given for returned goods, and for each rate in a receipt's summary, are from
  before its coupon.
- A return needs its receipt to be saved first, and can't be earlier than it. There's no deadline.
  A receipt can only be withdrawn once its returns have been.
- A return that leaves a challenge won by another receipt names the challenge and both receipts in
  its summary.

### Challenges
- A challenge is `open` through its last day, even if it can no longer be won.
- A streak's shortfall is the fewest weeks that would complete it, and not the longest run's. While
  it's open, weeks that the member can still shop in are preferred, even if there are more of them.
- An open streak's `past_weeks_needed` has the Mondays of the weeks in which nothing counts, in the
  run that has fewest among those whose weeks have all begun. The earliest run wins a tie. If that's
  fewer than `weeks_needed`, the summary names them too.
- A challenge explains each receipt within its dates, up to the one that won it, and the nearest on
  each side if that's within a week. A department is named only for the first receipt that had it.

### Comparisons
- Comparing without a receipt leaves out its returns too.
- A receipt's comparison has a verdict for each challenge that has begun and is within seven days of
  the receipt's day, in order of id. A receipt from within the dates but after the winning one isn't
  counted, and its verdict names the winner.
- As of a time before a saved record, its comparison shows no difference and has no verdicts. As of a
  time before an unsaved receipt, its comparison gets 400.

### Credits and corrections
- The ids of credits and corrections are each member's own, as those of returns are. A saved one can
  be sent again even after its challenge is deleted, or its member's records are withdrawn.
- A credit may be from before its receipt. A new one for a deleted challenge gets 404, even if it's a
  till's reversal, and a manager can take the points back with a correction instead.
- A receipt that's saved for another member isn't saved for this one, and earns them 0.
- A correction is refused first for its form (400), then for the sender's role (403), even if it's
  already saved, then for its id (409), a member with no records or an unknown challenge for
  goodwill (404), its item's limit (409) and an agent's limit (409). One that isn't goodwill never
  gets 404. If it needs a manager for both reasons, its message gives the negative credits.
- A correction is weighed against every saved record, even if the server's clock has been set back.
  A reconciliation without `as_of` is then as of the member's last correction, so that it shows it.
- Corrections from the same millisecond are listed in the order that they were entered. An item's
  `credits` are in order of id.
