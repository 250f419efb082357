# Reviews

## 2027-01-07: independent review

**Tried,** on the built server: 3,124 comparisons and 300 statements of random members against a new
model that shares no code with the project, in six zones and across kills; odd times, amounts, ids,
zones and names; each role against its own and higher accounts; 131 staff; 100,000 receipts for
20,000 members; the largest members, alone, eight at once and with little memory; and each gap that
README.md or NOTES.md names. No balance was wrong, and no record was lost.

**One bug, now fixed.** Records that the quotas accept could make a recount fail with 507 every time,
where it should have answered. With 64-character ids, either of these did it:
- 50 challenges for 366 departments, and 365 receipts that each add one to those of the last. The
  statement and every comparison failed.
- 200 terms with 5,000 excluded SKUs each, 5,000 receipts, and a comparison that moves all 50 running
  challenges.

**For the owner to decide.** Each of these was seen, and is left as it is, since the spec is silent.
1. **An admin who leaves keeps their access.** `DELETE /staff/:id` on an admin gets 403, even from a
   second admin. The alternative is a higher role that only the server's settings can give.
2. **Past bonuses can vanish without a trace.** Saving this year's challenge under last year's id took
   a balance from 520 to 20, and deleting a challenge or editing old terms also recounts everyone. The
   alternative is to refuse changes to days that have passed, unless the manager confirms them.
3. **The quotas are for all time.** At 50 new offers a week, the 2,000 challenges last 40 weeks, and
   deleting one takes its bonus back. A member's 501st return is refused, so they keep its points. The
   alternative is to close old periods, and carry a balance forward.
4. **Excluded goods count if they're misspelled, or left out of new terms.** "tobaco" won a challenge,
   and so did "tobacco" after terms of just `{"rate": 2}`. The alternatives are a list of departments,
   and terms that have to state their exclusions.
5. **A shop can count twice, or again.** Receipts `1` and `01` both count, and an agent can resubmit
   one that a manager withdrew. The alternatives are to warn of a receipt with the same time and lines
   as another, and to remember withdrawn ids.
6. **A bonus can move unexplained.** If r1 won it and a return leaves r2 as the winner, the timeline
   shows it on r1, `won_by` is r2, and the return doesn't mention it. The points are right. The
   alternative is an explanation that's worth 0 points.
7. **A receipt can make an open streak look further off.** One went from "1 week short", of a past
   week, to "2 weeks short", of weeks to come, which hides that one lost receipt would win it. The
   alternative is to show both.
8. **A comparison doesn't say why a receipt didn't help.** It leaves out a challenge that didn't move,
   as when the offer wasn't activated. The statement gives the reason, but only for a saved receipt.
9. **One contrived statement takes 40 to 65 seconds,** of the 120 allowed. It has 500 returns from a
   receipt that helped to win 50 challenges, and 100,000 lines with long department names. The
   alternative is a lower quota.

**The owner's answer.** 1, 2, 6, 7 and 8 have been mended, and so has the part of 4 about new terms.
The rest stay as they are, and NOTES.md lists them as settled.

## 2027-01-07: second review, after corrections and coupons

**Tried,** on the built server: 1,200 statements, 1,200 reconciliations, 13,394 comparisons and 9,600
corrections of random members with coupons, against a new model in exact fractions, in seven zones
and across kills; data from the build before coupons, including 30,000 receipts and kills as they
were opened; 24 callers racing for one receipt, one bonus and one line's returns; kills among 4,868
acknowledged corrections; a log cut short, and two servers on one folder; odd coupons, times, days,
zones and reasons; strangers and removed admins; and the largest member and program, with coupons.
There a correction took 0.4 seconds at most, and the slowest statement 71.

**No bug was found.**

**For the owner to decide,** worst first. Each of these was seen, and is left as it is.
1. **Excluded goods take no share of a coupon, though the ticket gives every line one.** NOTES.md has
   this as an open question. Bread for 22.00 and tobacco for 88.00, with a coupon of 5.00, earns 17
   where the ticket's rule gives 21. Two such shops miss `spring`, for a balance of 34 in place of
   542. After a till's credit of 21, the receipt showed as overpaid, and a manager could take 4 points
   back. The alternative is the ticket's rule, under which tobacco can help to reach a minimum.
2. **An agent can make any amount look owed.** One entered a credit of -1,000,000,000 for a receipt
   that was never saved or credited, and then paid a correction of 1,000,000,000 for it. Both got 201.
   The correction went on the day's list to be posted, and the member's reconciliation showed no open
   item. A mistyped minus sign would also make points look owed. The alternatives are to have a
   manager enter a credit that takes an item's credits below 0, or never to pay more than it earns.
3. **Goods that were kept bear all of a coupon.** This is the other open question. Returning half of
   a shop of 40.00 with a coupon of 10.00 took its points from 30 to 10, and not to 15. If the till
   only refunded 15.00, the shopper has paid for 5 points that they don't get. The alternative is to
   send a share of the coupon back with the goods.
4. **Removing an account hides who entered its corrections.** `entered_by` is only an id, and
   `GET /staff` no longer lists that id, so no route gives the name. The alternative is to save the
   name too, or to go on listing removed accounts.
5. **Goodwill and a till's late bonus can both be kept.** Goodwill of 500, then a late receipt that
   won the challenge, and the till's credit of 500, paid 1,000 for a bonus of 500. No item showed it,
   since goodwill is never owed back. The alternative is to list such an item, with nothing owed.
6. **A receipt from before the first terms is given a misleading reason.** For 25.00 of bread with a
   coupon of 2.00, a challenge's verdict was "It has no eligible goods, with or without its coupon of
   2.00." Only the statement's timeline says that no terms were in force. The alternative is to say so
   in the verdict too.
