# Reviews

## 2027-01-07: independent review

**Tried,** on the built server: 3,124 comparisons and 300 statements of random members against a new
model that shares no code with the project, in six zones and across kills; odd times, amounts, ids,
zones and names; each role against its own and higher accounts; 131 staff; 100,000 receipts for
20,000 members; the largest members, alone, eight at once and with little memory; and each gap that
README.md or NOTES.md names. No balance was wrong, and no record was lost.

**One bug, now fixed.** Records that the quotas accept could make a recount fail with 507 every time,
where it should have answered. With 64-character ids, either of these did it:
- 50 challenges for 366 departments, and 365 receipts that each add one to those of the last. The
  statement and every comparison failed.
- 200 terms with 5,000 excluded SKUs each, 5,000 receipts, and a comparison that moves all 50 running
  challenges.

**For the owner to decide.** Each of these was seen, and is left as it is, since the spec is silent.
1. **An admin who leaves keeps their access.** `DELETE /staff/:id` on an admin gets 403, even from a
   second admin. The alternative is a higher role that only the server's settings can give.
2. **Past bonuses can vanish without a trace.** Saving this year's challenge under last year's id took
   a balance from 520 to 20, and deleting a challenge or editing old terms also recounts everyone. The
   alternative is to refuse changes to days that have passed, unless the manager confirms them.
3. **The quotas are for all time.** At 50 new offers a week, the 2,000 challenges last 40 weeks, and
   deleting one takes its bonus back. A member's 501st return is refused, so they keep its points. The
   alternative is to close old periods, and carry a balance forward.
4. **Excluded goods count if they're misspelled, or left out of new terms.** "tobaco" won a challenge,
   and so did "tobacco" after terms of just `{"rate": 2}`. The alternatives are a list of departments,
   and terms that have to state their exclusions.
5. **A shop can count twice, or again.** Receipts `1` and `01` both count, and an agent can resubmit
   one that a manager withdrew. The alternatives are to warn of a receipt with the same time and lines
   as another, and to remember withdrawn ids.
6. **A bonus can move unexplained.** If r1 won it and a return leaves r2 as the winner, the timeline
   shows it on r1, `won_by` is r2, and the return doesn't mention it. The points are right. The
   alternative is an explanation that's worth 0 points.
7. **A receipt can make an open streak look further off.** One went from "1 week short", of a past
   week, to "2 weeks short", of weeks to come, which hides that one lost receipt would win it. The
   alternative is to show both.
8. **A comparison doesn't say why a receipt didn't help.** It leaves out a challenge that didn't move,
   as when the offer wasn't activated. The statement gives the reason, but only for a saved receipt.
9. **One contrived statement takes 40 to 65 seconds,** of the 120 allowed. It has 500 returns from a
   receipt that helped to win 50 challenges, and 100,000 lines with long department names. The
   alternative is a lower quota.

**The owner's answer.** 1, 2, 6, 7 and 8 have been mended, and so has the part of 4 about new terms.
The rest stay as they are, and NOTES.md lists them as settled.

## 2027-01-07: second review, after corrections and coupons

**Tried,** on the built server: 1,200 statements, 1,200 reconciliations, 13,394 comparisons and 9,600
corrections of random members with coupons, against a new model in exact fractions, in seven zones
and across kills; data from the build before coupons, including 30,000 receipts and kills as they
were opened; 24 callers racing for one receipt, one bonus and one line's returns; kills among 4,868
acknowledged corrections; a log cut short, and two servers on one folder; odd coupons, times, days,
zones and reasons; strangers and removed admins; and the largest member and program, with coupons.
There a correction took 0.4 seconds at most, and the slowest statement 71.

**No bug was found.**

**For the owner to decide,** worst first. Each of these was seen, and is left as it is.
1. **Excluded goods take no share of a coupon, though the ticket gives every line one.** NOTES.md has
   this as an open question. Bread for 22.00 and tobacco for 88.00, with a coupon of 5.00, earns 17
   where the ticket's rule gives 21. Two such shops miss `spring`, for a balance of 34 in place of
   542. After a till's credit of 21, the receipt showed as overpaid, and a manager could take 4 points
   back. The alternative is the ticket's rule, under which tobacco can help to reach a minimum.
2. **An agent can make any amount look owed.** One entered a credit of -1,000,000,000 for a receipt
   that was never saved or credited, and then paid a correction of 1,000,000,000 for it. Both got 201.
   The correction went on the day's list to be posted, and the member's reconciliation showed no open
   item. A mistyped minus sign would also make points look owed. The alternatives are to have a
   manager enter a credit that takes an item's credits below 0, or never to pay more than it earns.
3. **Goods that were kept bear all of a coupon.** This is the other open question. Returning half of
   a shop of 40.00 with a coupon of 10.00 took its points from 30 to 10, and not to 15. If the till
   only refunded 15.00, the shopper has paid for 5 points that they don't get. The alternative is to
   send a share of the coupon back with the goods.
4. **Removing an account hides who entered its corrections.** `entered_by` is only an id, and
   `GET /staff` no longer lists that id, so no route gives the name. The alternative is to save the
   name too, or to go on listing removed accounts.
5. **Goodwill and a till's late bonus can both be kept.** Goodwill of 500, then a late receipt that
   won the challenge, and the till's credit of 500, paid 1,000 for a bonus of 500. No item showed it,
   since goodwill is never owed back. The alternative is to list such an item, with nothing owed.
6. **A receipt from before the first terms is given a misleading reason.** For 25.00 of bread with a
   coupon of 2.00, a challenge's verdict was "It has no eligible goods, with or without its coupon of
   2.00." Only the statement's timeline says that no terms were in force. The alternative is to say so
   in the verdict too.

**The owner's answer.** 2 and 5 have been mended. 1 and 3 are settled as built, and the rest stay as
they are.

## 2027-01-07: third review, of what the second left out

**Tried,** on the built server: README.md's example; the wording of one member's statement,
comparisons and reconciliation, read by eye; repeated, unknown and null fields; odd numbers and
queries; dates in the years 0, 2999 and 9999; records stamped with the present time; idempotency
keys; an agent's name given as `ADMIN_NAME`; data from the first build, and that build started on
today's data; a flipped bit in the store's data files, and each one emptied or missing; the folder
linked, deleted and replaced while in use; a limit on file size; full memory; and a million receipts
for 50,000 members, with kills under load. No balance was wrong, and no record was lost. I couldn't
set the built server's clock, so a clock that's set back is still covered only by the project's
tests.

**One small bug, now fixed.** A record from a moment that has just passed is refused as being in the
future.
- **Input.** On the server's machine, save a challenge `spring`. Over an open connection, send
  `PUT /members/ann/activations/spring` with the present time in microseconds, as Python's
  `datetime.now(timezone.utc).isoformat()` gives it: `{"at": "2027-01-07T17:48:33.342014+00:00"}`.
  Repeat it for 200 members.
- **Right answer.** 201 each time. NOTES.md only refuses a record from the future, and this time was
  read from the server's own clock before the request was sent.
- **What it did.** 141 of the 200 got 400 `in_the_future`, "`at` is in the future", and weren't saved.
  So did 139 receipts, 139 credits and 133 returns, of 200 each. Each got 201 when it was sent again
  a millisecond later. Unsaved receipts' comparisons took all such times, and 1,000 receipts stamped
  in whole milliseconds were all saved. So it takes a fast caller, such as a feed that stamps an
  activation as it arrives, but such a caller has no reason to retry a 400.

**For the owner to decide,** worst first. Each of these was seen, and is left as it is.
1. **A bonus that a till posted with its receipt can be paid again.** Two receipts of 10.00 won a
   bonus of 30, and were credited 10 and 40. The reconciliation's total `owed` was 0, but the
   challenge's item said "the member is owed 30 points", and an agent's correction of 30 got 201. The
   receipt did show as overpaid by 30. The alternative is to need a manager for a correction that's
   more than the member is owed in all.
2. **Goodwill for a mistyped member can't be undone.** A manager gave 500 to a member who had no
   records, for a challenge that hadn't begun, and got 201. A correction of -500 then got 409, and the
   reconciliation showed no open item. The alternatives are 404 for a member with no records, as a
   statement gives, and letting a manager reverse goodwill.
3. **An unsaved receipt's comparison accepts a mistyped member.** A receipt that completed Cy's streak
   made a `difference` of 545 for `cy`, and of 30 for `cyy`, with 200 both times. The only hint is a
   balance of 0 without it. The alternative is to say that the member has no records.
4. **A comparison can hide that a late receipt brought an open streak nearer.** With four weeks
   running from 09-07 through 11-29, receipts on 09-08 and 09-29, and as of 09-30, one from 09-15
   leaves the member one lost receipt from the bonus. Its verdict says that it counted, but both
   sides' `challenges` are empty. The alternative is to list a streak whose `past_weeks_needed` change.
5. **A misspelled or empty `as_of` means now.** `?asof=2026-01-01T00:00:00Z` and `?as_of=` both gave
   today's statement, though a misspelled field in a body gets 400. The reply does show its `as_of`.
   The alternative is 400.
6. **README.md's limits don't say that all records have to fit in memory.** With `STET_MEMORY` at
   256 MiB, receipts of ten lines got 507 after about 460,000, and then so did corrections, new terms
   and new challenges. Reads went on, and nothing was lost. The alternatives are to give that limit,
   or to keep receipts on disk.

**The owner's answer.** 1 and 2 have been mended. The rest stay as they are.
