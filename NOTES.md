# Notes

## Open questions about the spec
- **May a manager change the rules for days that have passed?** Here they may, so that a mistake can
  be put right, and every statement is then recounted. To leave the past alone, add new terms from a
  later date, or a new challenge.
- **Do excluded goods earn base points, or count toward status?** The spec only says that they never
  advance a challenge. Here they count for nothing at all.
- **What wins a tier?** Here it's eligible spend in a rolling window of days, and a tier adds a
  percentage to a receipt's base points.
- **Can a challenge be won more than once?** Here it can't. A monthly offer is a challenge for each
  month.
- **Are points spent, or do they expire?** The spec has neither, so a balance is all that was earned.

## Rules that must always hold
1. A receipt counts once, for one member, and the order in which records are entered changes nothing.
2. Excluded goods never advance a challenge, earn a point or raise a tier.
3. After a return, I have exactly the points that I'd have had if I had never bought those goods.
4. A late receipt never costs me points, and a return never gains me any.
5. Nobody returns more than they bought.
6. Points are whole numbers, and the explained awards add up to my balance.
7. Only staff see my shopping, and only managers change the program or withdraw a record.
