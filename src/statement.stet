// A member's points as an agent sees them, with a reason for each.
import json { Json }
import ./awards { Award }
import ./ledger { Entry }
import ./program { Program }
import ./records { History }
import ./status { Spending }
import ./values { Code, Instant, Money, Title }
import ./visits { Visit }
import ./wording

pub data Statement is Json {
  as_of: Moment,
  balance: Int,
  status: Status?,
  timeline: List<TimelineEntry>,
}

// The tier that the member's next receipt would get. There's no Status while no terms are in force.
pub data Status { tier: Title?, spend: Money, next_tier: Title?, short_by: Money? }

fn status_at(program: Program, visits: [Visit], as_of: Moment) -> Status? {
  today = program.zone().to_local(as_of).date
  terms = program.terms[try program.start_of_terms_on(today)]
  spend = Spending.of(visits).on(today, terms)
  next = terms.tier_above(spend)

  Status {
    tier: terms.tier_for(spend)?.name,
    spend,
    next_tier: next?.name,
    short_by: next.map(tier => tier.spend - spend),
  }
}

pub type RecordKind = activation | receipt

// `balance` is the member's once this record has been replayed.
pub data TimelineEntry {
  at: Instant,
  record: RecordKind,
  id: Code,
  summary: Text,
  points: Int,
  balance: Int,
  awards: List<Explanation>,
}

pub type AwardKind = purchase | tier_bonus | challenge

pub data Explanation { kind: AwardKind, challenge: Code?, receipt: Code, points: Int, why: Text }

fn explain_award(award: Award) -> Explanation {
  (kind, challenge): (AwardKind, Code?) = match award.basis {
    :purchase(_) => (:purchase, none)
    :tier_bonus(_, _, _) => (:tier_bonus, none)
    :challenge(id, _, _) => (:challenge, id)
  }

  why = "{wording.award(award)}."
  Explanation { kind, challenge, receipt: award.receipt, points: award.points, why }
}

fn explain_entry(program: Program, history: History, entry: Entry, balance: Int) -> TimelineEntry {
  (record, id, summary, explained): (
    RecordKind,
    Code,
    Text,
    List<Explanation>,
  ) = match entry.event {
    :activation(challenge) => (:activation, challenge, "The member activated {challenge}.", [])
    :purchase(visit, earned) => (
      :receipt,
      visit.receipt,
      wording.purchase(program, visit, history.receipts[visit.receipt].lines),
      earned.map(explain_award),
    )
  }

  TimelineEntry {
    at: entry.at,
    record,
    id,
    summary,
    points: entry.points(),
    balance,
    awards: explained,
  }
}

pub fn Statement.of(program: Program, all_records: History, as_of: Moment) -> Statement {
  history = all_records.until(as_of)
  replayed = ledger.replay(program, history)

  var timeline = List<TimelineEntry>(), balance = 0
  for entry in replayed.entries {
    balance += entry.points()
    timeline.push(explain_entry(program, history, entry, balance))
  }

  Statement { as_of, balance, status: status_at(program, replayed.visits, as_of), timeline }
}
