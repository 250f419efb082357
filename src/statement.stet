// A member's points as an agent sees them, with a reason for each.
import json { Json }
import time { Date }
import ./awards { Award }
import ./changes { Change }
import ./count { Count }
import ./due { is_due }
import ./ledger { Entry, worth }
import ./program { Program }
import ./records { History }
import ./standings { Standing }
import ./status { Spending, recent_cents }
import ./terms { Terms, Tier }
import ./values { Code, Instant, Money, Title }
import ./visits { Visit, are_in_order }
import ./wording

pub data Statement is Json {
  as_of: Moment,
  balance: Int,
  status: Status?,
  challenges: List<Standing>,
  timeline: List<TimelineEntry>,
}

// The tier that the member's next receipt would get. There's no Status while no terms are in force.
pub data Status { tier: Title?, spend: Money, next_tier: Title?, short_by: Money? }

spec fn Status.is_for(self, terms: Terms, cents: Int) -> Bool {
  @spend.units == cents
    and (any held: Tier? { terms.is_highest(held, cents) and @tier == held?.name })
    and any next: Tier? {
      terms.is_next(next, cents) and @next_tier == next?.name and match next {
        some(tier) => @short_by is some(gap) and gap.units + cents == tier.spend.units
        none => @short_by is none
      }
    }
}

spec fn is_status_on(program: Program, visits: [Visit], today: Date, shown: Status?) -> Bool {
  status = shown else return program.is_in_force(none, today)
  any from, terms in program.terms {
    program.is_in_force(from, today) and status.is_for(terms, recent_cents(visits, today, terms))
  }
}

// Whether the status and these standings are those of the goods that the member kept.
pub spec fn shows_progress(
  program: Program,
  history: History,
  today: Date,
  status: Status?,
  challenges: [Standing],
) -> Bool {
  any count: Count {
    count.is_right(program, history)
      and count.taken_back == history.returns.values()
      and is_status_on(program, count.visits, today, status)
      and every shown in challenges { shown.is_right(program, history, count, today) }
  }
}

pub fn status_on(program: Program, visits: [Visit], today: Date) -> Status? {
  proved require are_in_order(visits)
  claim is_status_on(program, visits, today, result)

  terms = program.terms[try program.start_of_terms_on(today)]
  spend = Spending.of(visits).on(today, terms)
  next = terms.tier_above(spend)

  Status {
    tier: terms.tier_for(spend)?.name,
    spend,
    next_tier: next?.name,
    short_by: next.map(tier => tier.spend - spend),
  }
}

pub type RecordKind = activation | receipt | goods_returned
pub RecordKind is Json { goods_returned as "return" }

// `balance` is the member's once this record has been replayed.
pub data TimelineEntry {
  at: Instant,
  record: RecordKind,
  id: Code,
  summary: Text,
  points: Int,
  balance: Int,
  awards: List<Explanation>,
}

pub type AwardKind = purchase | tier_bonus | challenge

pub data Explanation { kind: AwardKind, challenge: Code?, receipt: Code, points: Int, why: Text }

fn explain_award(award: Award) -> Explanation {
  claim result.points == award.points

  (kind, challenge): (AwardKind, Code?) = match award.basis {
    :purchase(_, _) => (:purchase, none)
    :tier_bonus(_, _, _) => (:tier_bonus, none)
    :challenge(id, _, _) => (:challenge, id)
  }

  why = "{wording.award(award)}."
  Explanation { kind, challenge, receipt: award.receipt, points: award.points, why }
}

pub fn explain_change(change: Change) -> Explanation {
  claim result.points == changes.worth(change)

  award = match change {
    :gained(award) | :lost(award) | :resized(_, award) => award
  }

  Explanation { ..explain_award(award), points: change.points(), why: wording.change(change) }
}

spec fn TimelineEntry.is_for(self, entry: Entry) -> Bool {
  @at == entry.at
    and @points == worth(entry) == @awards.sum(award => award.points)
    and match entry.event {
      :activation(challenge) => @record is :activation and @id == challenge
      :purchase(visit, _) => @record is :receipt and @id == visit.receipt
      :goods_returned(id, _, _) => @record is :goods_returned and @id == id
    }
}

fn explain_entry(program: Program, history: History, entry: Entry, balance: Int) -> TimelineEntry {
  claim result.is_for(entry) and result.balance == balance

  (at, points) = (entry.at, entry.points())
  match entry.event {
    :activation(id) => {
      summary = wording.activation(id)
      TimelineEntry { at, record: :activation, id, summary, points, balance, awards: [] }
    }
    :purchase(visit, earned) => {
      (id, awards) = (visit.receipt, earned.map(explain_award))
      summary = wording.purchase(program, visit, history.receipts[id].lines)
      TimelineEntry { at, record: :receipt, id, summary, points, balance, awards }
    }
    :goods_returned(id, taken_back, moves) => {
      (returned, awards) = (history.returns[id], taken_back.map(explain_change))
      goods = wording.goods_returned(returned, history.receipts[returned.receipt].lines)
      summary = ([goods] + moves.map(wording.move)).join(" ")
      TimelineEntry { at, record: :goods_returned, id, summary, points, balance, awards }
    }
  }
}

pub fn Statement.of(program: Program, all_records: History, as_of: Moment) -> Statement {
  claim is_due(program, all_records.until(as_of), result.balance)

  // The explained awards add up to each balance along the way, which is the replay's.
  claim result.balance == result.timeline.sum(entry => entry.points)
  claim every at, entry in result.timeline {
    entry.points == entry.awards.sum(award => award.points)
      and entry.balance == result.timeline[..at + 1].sum(earlier => earlier.points)
      and (entry.record is not :goods_returned or entry.points <= 0)
  }

  claim if ledger.replay(program, all_records.until(as_of)) returns entries {
    result.timeline.size == entries.size
      and every at, shown in result.timeline { shown.is_for(entries[at]) }
  }

  claim shows_progress(
    program,
    all_records.until(as_of),
    program.day_of(as_of),
    result.status,
    result.challenges,
  )
  claim every id, challenge in program.challenges {
    result.challenges.any(shown => shown.challenge == id)
      == (challenge.from <= program.day_of(as_of))
  }

  // A comparison reads its verdicts from the same standings.
  claim result.challenges == standings.of_member(
    program,
    all_records.until(as_of),
    Count.of_kept_goods(program, all_records.until(as_of)),
    program.day_of(as_of),
  )

  history = all_records.until(as_of)
  count = Count.of_kept_goods(program, history)

  var timeline = List<TimelineEntry>(), balance = 0
  entries = ledger.replay(program, history)
  for done, entry in entries {
    invariant timeline.size == done and balance == timeline.sum(shown => shown.points)
    invariant every at, shown in timeline {
      shown.is_for(entries[at])
        and shown.balance == timeline[..at + 1].sum(earlier => earlier.points)
    }

    balance += entry.points()
    timeline.push(explain_entry(program, history, entry, balance))
  }

  // The replay takes returns back one at a time, and the count leaves their goods out from the
  // start.
  if balance != count.points() {
    panic("the timeline doesn't add up to what the kept goods earn")
  }

  today = program.day_of(as_of)
  status = status_on(program, count.visits, today)
  challenges = standings.of_member(program, history, count, today)
  Statement { as_of, balance, status, challenges, timeline }
}
