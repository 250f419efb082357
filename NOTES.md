# Notes

## Open questions about the spec
- **May a manager change the rules for days that have passed?** Here they may, so that a mistake can
  be put right, and every statement is then recounted. To leave the past alone, add new terms from a
  later date, or a new challenge.
- **How is an admin removed?** Here nobody can remove one. Starting with a new `ADMIN_NAME` adds a
  second admin, and the first keeps their access.
- **What should happen at a quota?** Here the write is refused. So a member's 501st return takes back
  no points, and the only way past 2,000 challenges is to delete old ones, along with their bonuses.
- **Should a timeline say when a return moves a bonus to a later receipt?** Here it doesn't, since no
  points change. The timeline then shows the bonus on one receipt, and `won_by` names another.
- **Do excluded goods earn base points, or count toward status?** The spec only says that they never
  advance a challenge. Here they count for nothing at all.
- **What wins a tier?** Here it's eligible spend in a rolling window of days, and a tier adds a
  percentage to a receipt's base points.
- **Can a challenge be won more than once?** Here it can't. A monthly offer is a challenge for each
  month.
- **Are points spent, or do they expire?** The spec has neither, so a balance is all that was earned.

## Rules that must always hold
1. A receipt counts once, for one member, and the order in which records are entered changes nothing.
2. Excluded goods never advance a challenge, earn a point or raise a tier.
3. After a return, I have exactly the points that I'd have had if I had never bought those goods.
4. A late receipt never costs me points, and a return never gains me any.
5. Nobody returns more than they bought.
6. Points are whole numbers, and the explained awards add up to my balance.
7. Only staff see my shopping, and only managers change the program or withdraw a record.

## Other rules
- One server has one program, in one currency with two decimal places.
- Ids, departments and SKUs are 1 to 64 ASCII letters, digits, hyphens or underscores. Case is
  ignored. There's no list of departments, so a misspelled one is a new one.
- A receipt is known by its id alone, across all members. The same shop under two ids counts twice,
  so a chain whose tills reuse numbers has to put the store and the till in the id.
- A member needs no registering. One who has no records gets 404 for a statement.
- A record can't be from the future or from before 2012, and a challenge can't begin before 2012.
- A receipt from before the first terms earns nothing and counts toward nothing.
- Goods that cost nothing make no visit and add no department. Goods whose rate is 0 still do.
- At one moment, activations are replayed first, then receipts, then returns, each by id. Receipts
  from the same moment don't raise each other's tier.
- A return needs its receipt to be saved first, and can't be earlier than it. There's no deadline.
- A receipt can only be withdrawn once its returns have been. Comparing without a receipt leaves out
  its returns too.
- As of a time before a saved record, its comparison shows no difference.
- New terms take nothing from the last ones, so they have to list the exclusions again.
- Activations outlast their challenge's deletion, and apply again if its id is used again.
- A higher tier can't have a lower bonus. A challenge must last long enough to reach its goal.
- A challenge is `open` through its last day, even if it can no longer be won.
- A streak's shortfall is the fewest weeks that would complete it, and not the longest run's. While
  it's open, weeks that the member can still shop in are preferred, even if there are more of them.
- A challenge explains each receipt within its dates, up to the one that won it, and the nearest on
  each side if that's within a week. A department is named only for the first receipt that had it.
- Sizes: a receipt has up to 500 lines, each of up to 1,000 units at up to 100,000.00. Terms have up
  to 200 department rates, 200 excluded departments, 5,000 excluded SKUs and 20 tiers. A rate is at
  most 100, a tier's bonus 1,000%, `status_days` 3,660, a goal's count 366, and a challenge's bonus a
  billion. An amount in a tier or a challenge is at most 100,000,000.00.
- Quotas, past which a write gets 409: 200 terms, 2,000 challenges, 50 challenges on any one day, and
  for each member 5,000 receipts, 100,000 lines and 500 returns.
