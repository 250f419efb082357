# Loyalty Points Recount

Shoppers call a supermarket when a bonus that they were promised doesn't appear. This HTTP service
tells support what happened. It works out a member's points from their receipts, explains every
award, and shows how near they came to each bonus that they missed.

Managers store the program, which is its earning rates, status tiers and multi-visit challenges.
Support agents submit a member's receipts, offer activations and returns, in any order, and the
service replays them in time order. An agent can compare the result with and without a disputed
receipt or return, see what the member earned beside what reached their card, and pay the difference
once.

## Running it

Build the server, and start it with a name and a password for its first account.

    stet build
    ADMIN_NAME=admin ADMIN_PASSWORD='a long password' tmp/main

It listens on `HOST` and `PORT` (127.0.0.1:8080), and keeps its data in the folder `DATA` (data/).
Starting it with a new `ADMIN_NAME` adds another admin. To build it for shipping, use `stet release`.

## An example: a missing bonus

Ann says that she shopped four weeks running, and never got her 500 points. With a new server
running as above, paste this into another shell. It needs curl 7.82 or later.

```sh
URL=http://127.0.0.1:8080
TOKEN=$(curl -s $URL/login --json '{"name": "admin", "password": "a long password"}' |
  sed 's/.*"token":"\([^"]*\)".*/\1/')
api() { curl -s -X "$1" "$URL$2" -H "Authorization: Bearer $TOKEN" ${3:+--json "$3"}; echo; }

# A manager sets up the program.
api PUT /program/time-zone '{"name": "Europe/London"}'
api PUT /program/terms/2026-01-01 '{"rate": 1, "department_rates": {"deli": 2.5},
  "excluded_departments": ["tobacco"], "excluded_skus": ["gift-card"], "status_days": 365,
  "tiers": [{"name": "Silver", "spend": 100, "bonus_percent": 25}]}'
api PUT /program/challenges/november '{"title": "November regular", "bonus": 500,
  "from": "2026-11-02", "through": "2026-11-29", "goal": {"weeks_running": 4},
  "min_spend": 20, "needs_activation": true}'

# An agent enters what Ann did. She has 120 points, and the statement says
# "1 week short of 4 running: nothing counts in the week of 2026-11-16".
api PUT /members/ann/activations/november '{"at": "2026-11-01T09:00:00Z"}'
LINES='"lines": [{"sku": "loaf", "department": "bakery", "price": 10.00, "quantity": 4}]'
for DAY in 03 10 24; do
  api PUT /members/ann/receipts/r$DAY '{"at": "2026-11-'$DAY'T12:00:00Z", '"$LINES"'}'
done
api GET /members/ann/statement

# She finds a receipt. It would add 550 points: 40 of its own, 10 for Silver and the bonus.
LATE='{"at": "2026-11-17T12:00:00Z", '"$LINES"'}'
api POST /members/ann/receipts/r17/comparison "$LATE"
api PUT /members/ann/receipts/r17 "$LATE"

# She returns one loaf. That costs 10 points, since the week still has its minimum spend.
api PUT /members/ann/returns/t1 '{"at": "2026-12-01T12:00:00Z", "receipt": "r17",
  "items": [{"line": 1, "quantity": 1}]}'
api GET /members/ann/returns/t1/comparison

# The till only posted 40 points for r17. Her reconciliation lists each item that's still owed, and
# an agent pays the bonus. A second correction for it would get 409.
api PUT /members/ann/credits/k17 '{"at": "2026-11-17T12:00:00Z", "receipt": "r17", "points": 40}'
api GET /members/ann/reconciliation
api PUT /members/ann/corrections/c1 '{"challenge": "november", "points": 500,
  "reason": "She found the receipt for the third week"}'
```

## Routes

The roles are `agent`, `manager` and `admin`, and each can do all that the one before it can.

| Route | Who | What it does |
|-|-|-|
| `POST /login` | anyone | Takes `name` and `password`, and gives a bearer `token` |
| `POST /logout`, `PUT /me/password` | agent | The second takes `old_password` and `new_password` |
| `GET`, `POST /staff`, `DELETE /staff/:id` | manager | Lists, adds and removes accounts. A new one has a `name`, a `password` and a `role` below the caller's. An admin can also remove any other admin |
| `GET /program` | agent | Shows the time zone, the terms and the challenges |
| `PUT /program/time-zone` | manager | Sets the zone that days and weeks are in, which starts as UTC |
| `PUT`, `DELETE /program/terms/:from` | manager | Rates, exclusions and tiers, in force from that date until the next terms. They must have `excluded_departments` and `excluded_skus` |
| `PUT`, `DELETE /program/challenges/:id` | manager | A challenge |
| `PUT`, `GET /members/:member/receipts/:id` | agent | A receipt: `at`, `lines` and perhaps a `coupon`. Sending it again gets 200, and a different one with its id gets 409 |
| `PUT`, `GET /members/:member/returns/:id` | agent | A return, likewise. A receipt's first line is line 1 |
| `PUT /members/:member/activations/:challenge` | agent | An activation. The earliest counts |
| `PUT`, `GET /members/:member/credits/:id` | agent | What a till posted or took back: `at`, `points`, and a `receipt` or a `challenge`. It's resent as a return is |
| `DELETE` on any of those four | manager | Withdraws a record that was entered by mistake |
| `GET /members/:member/statement` | agent | The `balance`, the `status`, where the member stands in the `challenges`, and a `timeline` of explained awards |
| `GET /members/:member/receipts/:id/comparison` | agent | The result `with` and `without` a receipt, the `changes` between them, and `verdicts` on whether it counted toward each nearby challenge, and why |
| `POST` to the same path | agent | The same for a receipt in the body, which isn't saved |
| `GET /members/:member/returns/:id/comparison` | agent | The same for a return, without `verdicts` |
| `GET /members/:member/reconciliation` | agent | The totals of `earned`, `credited`, `corrected`, `goodwill` and `owed`, the `items` that aren't settled, and the member's `corrections` |
| `PUT`, `GET /members/:member/corrections/:id` | agent | What support pays: `points`, a `reason`, and a `receipt` or a `challenge`. Only a manager may send negative points or `"goodwill": true`. It's resent as a return is, and never withdrawn |
| `GET /corrections?day=2027-01-07` | manager | The `corrections` that were entered that day in the program's zone, oldest first, each with its `member` |
| `GET /healthz` | anyone | A readiness check |

A statement, a comparison or a reconciliation takes `?as_of=2026-11-20T00:00:00Z`, and is otherwise
as of now. A saved record shows its `entered_at`, and an account's id as `entered_by`. An error is
`{"error": code, "message": text}`.

A change to the program that could take points from a saved receipt gets 409 `changes_the_past`, and
saves nothing. To put a mistake right, repeat it with `?backdate=true`, and every statement is
recounted. Terms from after the latest receipt's day never need that, and nor does a new challenge.

**A change of time zone moves corrections between days' lists,** since `GET /corrections` uses the
zone as it is now. After one, check the days on each side for a correction that would be posted
twice, or not at all.

## How points are counted

Points aren't spent and don't expire, so a balance is all that the member has earned.

- **Base points.** Each eligible line earns its department's rate, or else the usual `rate`, for
  each 1.00. A receipt's total is rounded down. `price` is what one unit cost before any coupon.
- **Coupons.** A receipt may have a `coupon`, such as 5.00 off the shop. Its eligible lines share it
  exactly, in proportion to their amounts, and each earns its rate on what's left. Excluded goods
  take no share, since that would let them add points. Spend is also what's left, for tiers,
  `min_spend` and a spend goal. If the coupon is worth as much as the eligible goods, they cost
  nothing, and make no visit and add no department.
- **Tiers.** A receipt gets the highest tier that the member's earlier eligible spend reaches, over
  the `status_days` that end on its day. The tier adds a percentage of its base points, rounded down.
- **Challenges.** A `goal` is one of `{"visits": 3}` (different days), `{"weeks_running": 4}` (Monday
  to Sunday), `{"departments": 5}` and `{"spend": 100.00}`. A receipt counts if it's within the
  dates, has eligible goods that come to any `min_spend`, and isn't from before a needed activation.
  The bonus is paid once, on the receipt that reaches the goal, so a monthly offer is a challenge
  for each month.
- **Returns.** The receipts so far are counted again as if the goods had never been bought, and the
  member loses the difference. That can include a bonus, or a tier on later receipts. A bonus that's
  lost can be won again within its dates. The goods that were kept share all of the receipt's coupon.

## What's owed

- **Items.** A receipt earns its base and tier points after returns. A challenge earns its bonus if
  it's won, by whichever receipt. One that isn't saved earns 0.
- **`owed`** is an item's `earned` less `credited` less `corrected`, which leaves out goodwill. A
  negative `owed` is an overpayment. While a challenge earns its bonus, all of its `goodwill` comes
  off too, even below 0. While it earns nothing, goodwill only reduces a positive `owed`, and not
  below 0, so goodwill for a near miss is never owed back.
- **A credit** is never refused for overpaying. Its receipt needn't be saved, but its challenge must.
- **A correction** may pay up to what the item is owed, or take back up to what it's overpaid.
  Goodwill is positive, and gets 404 unless its challenge is saved and its member has a receipt, a
  return or an activation. It needn't be owed, but mustn't bring the challenge's credits,
  corrections and goodwill above its bonus. Past any of these bounds the answer is 409
  `more_than_owed`, and the message gives the most that's allowed.
- **An agent's correction** that's within those bounds still gets 409 `needs_manager` if it's for
  more than the member's total `owed`, or if its item's `credited` is below 0. The message says why,
  and gives the most that an agent may pay for the item now. A manager or an admin may pay up to
  what the item is owed.

The service only knows of the credits that were entered. So enter a member's credits before
correcting them, or what a till has already paid will look owed.

**If a till shares a coupon in another way, such a receipt can look overpaid.** Here excluded goods
take no share, and none of a coupon goes back with returned goods. Bread for 22.00 and tobacco for
88.00, with a coupon of 5.00, earns 17 points, but a till that shares it among all lines credits 21.
So check for a coupon before taking points back.

## Limits

### Quotas and sizes

- A write gets 409 if it would go past a quota. The program may have 200 terms and 2,000 challenges,
  with 50 challenges on any one day. Each member may have 5,000 receipts, 100,000 lines, 500
  returns, 20,000 credits and 1,000 corrections.
- The quotas are for all time. So a member's 501st return takes back no points, and the only way
  past 2,000 challenges is to delete old ones, along with their bonuses.
- A receipt has up to 500 lines, each of up to 1,000 units at up to 100,000.00, and a coupon of 0.01
  to 100,000.00. Terms have up to 200 department rates, 200 excluded departments, 5,000 excluded
  SKUs and 20 tiers. A rate is at most 100, a tier's bonus 1,000%, `status_days` 3,660, a goal's
  count 366, and a challenge's bonus a billion. An amount in a tier or a challenge is at most
  100,000,000.00. A credit or a correction is at most a billion points either way, and a reason is
  at most 200 bytes.

### Memory and time

- All records have to fit in memory. With `STET_MEMORY` at 256 MiB, that's about 460,000 receipts of
  ten lines. After that, new records, terms and challenges get 507, but reads go on and nothing is
  lost.
- The statement of a member who is at every quota takes about 4 seconds (test/largest.stet). At
  worst it takes about 30 (slow/costliest.stet), or a minute with long department names. With the
  longest ids, titles and explanations, the server needs about 1.2 GB (test/wordiest.stet). A
  recount is stopped at 2 minutes or 2 GiB.
- A correction recounts its member while other writes wait. For the largest member, that or a
  reconciliation takes under half a second (test/largest.stet, test/most_paid.stet).

### Mistakes that aren't caught

- A receipt is known by its id alone, across all members. The same shop under two ids counts twice,
  so a chain whose tills reuse numbers has to put the store and the till in the id. A receipt that
  was withdrawn can be submitted again.
- There's no list of departments, so a misspelled one is a new one. It isn't excluded, and it counts
  toward a challenge.
- An unsaved receipt's comparison accepts a mistyped member. The only hint is a balance of 0
  `without` the receipt.
- A misspelled or empty `as_of`, such as `?asof=…` or `?as_of=`, means now. The reply shows the
  `as_of` that was used.
- Goodwill for a near miss can't be undone, since it's never owed back and a correction is never
  withdrawn.
- A negative credit on one item raises the total `owed` that limits an agent. So if a till posted a
  bonus of 500 with its receipt, a stray credit of -500 for any other receipt lets an agent pay the
  bonus again. Both receipts stay open items.

### What the answers leave out

- A receipt from before the first terms earns nothing and counts toward nothing. A challenge says
  that it has "no eligible goods", and only the statement's timeline says that no terms were in
  force.
- A comparison leaves a streak out of its `challenges` if only the streak's `past_weeks_needed`
  changes. The receipt's verdict still says that it counted.
- No route gives the name of a removed account from its `entered_by`, so note an account's id and
  name before you remove it.
- The accounts that an admin added stay when that admin is removed. Whoever adds an account chooses
  its first password, so look through `GET /staff` after removing someone.

## What's proved, and what's only tested

`stet prove` checks the proofs, which hold for every input. `stet test --scripts` runs the tests,
many of which compare the service with a plain model (src/model.tests). They use random members in
six time zones, five of them across a clock change. A few rules are instead checked as the server
runs, so that a request that would break one fails.

### What no proof covers

- The proofs take the agents' word for what was bought, returned and credited. Any agent can enter a
  false receipt, or a false negative credit that cancels a till's or raises the total `owed`. They
  can then pay a correction for what seems to be owed, up to what its item earns.
- They take the time zone library's word for which day a moment is in, and the store's for its rows
  and for making one change at a time. Days, agents working at once, and recovery from crashes and
  disk faults are only tested.
- They hold for each recount that finishes, and don't say that one never panics or runs out of time
  or memory.
- They don't cover reading or writing JSON. The wording is only tested, and most of the numbers in
  it are compared with the model. That each route hands the recount the right member, record and
  `as_of` is only tested too.

### A balance is what the kept goods earn

It's proved that a balance is exactly what the rules above give for the goods that the member kept,
with each receipt counted once. That covers which terms apply, what a coupon leaves, the spend that
sets a tier, and when a goal is reached. src/basket.stet, src/due.stet and src/goals.stet spell out
the points that are due, and src/guarantees.stet compares statements. These are proved too:
- The order of entry changes no balance, and a late receipt never lowers one.
- A return never raises a balance. It leaves the balance of a member who never bought those goods,
  and used the same coupons.
- Excluded goods never change a receipt's spend, base points or departments, even with a coupon.
- Adding a coupon, or making one bigger, never raises a balance. A receipt without one counts all of
  its eligible goods in full, and no receipt earns or spends less than 0.

Each recount checks that the days of a member's receipts never run backward.

### Every point is explained

It's proved that each balance along a timeline is what's due for the receipts and returns listed so
far. An entry's awards add up to its points, and a comparison's changes add up to its difference.
The `status` has the right spend, tier and next tier, and how far off that is. Each statement also
checks that its timeline adds up to a fresh count of the goods that were kept.

The order of a timeline, how an entry's points or a comparison's difference is split among its
awards, and which bonuses a return moves to another receipt are only tested.

### A member is told how near they came

These are proved:
- A statement has each challenge that has begun. One is shown as won just when its goal is reached,
  and by the first receipt that reaches it. Its `outcome`, `reached`, `short_by` and
  `would_have_won_if` are right, in a comparison too.
- A streak's `weeks_needed` are the fewest that the member can still shop in to complete it. If it
  can no longer be won, they're the fewest that would have completed it.
- An open streak's `past_weeks_needed` are the weeks that are missing from the nearest run whose
  weeks have all begun, and the earliest on a tie. The field is left out just when it should be.
- Each of a comparison's `verdicts` says that the receipt `counted` just when the statement does.

Which receipts a challenge explains and marks as `counted`, and which challenges a comparison lists
or has a verdict for, are only tested.

### A reconciliation shows what's owed

src/owed.stet spells out what's owed. It's proved that a reconciliation's `earned` is the
statement's balance as of the same time, and that its items add up to its `owed`. Its `items` are
just those whose `owed` isn't 0, each once and with the five numbers that the rules above give for
the records up to `as_of`. So a won challenge whose credits, corrections and goodwill come to more
than its bonus shows as overpaid by all of the excess. A bonus that a till posted with a receipt
counts toward that receipt's item instead.

The totals of `credited`, `corrected` and `goodwill`, the list of `corrections`, the order of the
items and their `credits`, and which day a correction is listed on are only tested.

### A correction does no harm

These are proved of each correction, by all that was saved before it. A later credit, return,
withdrawal or change to the program can still leave its item overpaid.
- It doesn't overpay its item, or take back points that were earned, so a won challenge keeps its
  bonus. Goodwill can go above what a challenge earns, but never brings what was paid above its
  bonus.
- An agent's is for no more than the member's total `owed`, and doesn't bring its item's `corrected`
  above what that earns, whatever credits were entered.
- New goodwill is only saved for a member who has a receipt, a return or an activation.
- An item's own limit is no lower than the first of these rules needs.

These are only tested:
- A correction that's within its limits is accepted, and one that's refused is told the right
  number.
- An agent may pay nothing for an item whose `credited` is below 0, and otherwise all that leaves
  both the item's `owed` and the total at 0 or more.
- Credits and corrections change no statement, and stop no return, withdrawal or change to the
  program.

### A change to the program keeps the past

It's proved that a change lowers none of a member's balances if it keeps the time zone, and the
terms and challenges that begin by the day of their last receipt. That only such changes get through
without `backdate=true` is only tested, and so is that terms state their exclusions. A manager who
sends `backdate=true`, or withdraws a record, can still lower a balance.

### Records are kept as they were entered

It's proved that a saved receipt, return or credit is never edited, that a correction is never
edited or withdrawn, and that an activation is only replaced by an earlier one. Looking up a member
finds all of their saved records and nobody else's, and looking up the program finds all of it.

Each change is checked, and refused if it would give a receipt to two members, leave a receipt with
returns of more than was bought, or go over a quota. It's proved that a receipt's returns are judged
impossible just when one is earlier than the receipt or for a line that isn't there, or together
they're for more than was bought. That each saved return is counted just once toward that is only
tested.

These are also only tested:
- Valid records are accepted.
- A record from the present moment is accepted and counts at once, on the real clock too
  (test/present_moment.stet), and a later one is refused.
- A data folder whose receipts were saved without the `coupon` field opens, and they have no coupon.

### Only the right staff get in

It's proved that every route that we add needs a login, apart from `POST /login` and `GET /healthz`.
Only a manager or an admin changes the program, withdraws a record, or saves a correction that takes
points back or gives goodwill.

It's only tested that guests and agents who have logged out learn nothing. So is who may remove
whom, that a removed admin stays out, and that one admin remains.
