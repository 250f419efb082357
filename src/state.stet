// The stored data, and the rules that every change to it follows. Points are never stored: they're
// recounted from these rows whenever they're asked for.
import time { Date }
import server/saved_state { Tx }
import server/store
import ./challenges { Challenge, most_at_once }
import ./entered { Entered, ShownRecord }
import ./owed { earns, is_fair, is_safe_to_pay }
import ./payments { Correction, Credit, EnteredCorrection, Payments }
import ./program { Program, ZoneName, zone_named }
import ./records { Activation, History, Receipt, Return }
import ./returns { refusal }
import ./terms { Terms }
import ./values { Code, Instant }

// Each role can do all that the lower ones can, and can add and remove their accounts. An admin
// can also remove another admin.
pub table Role | rank: Int {
  agent        | 0
  manager      | 1
  admin        | 2
}

const max_terms = 200
const max_challenges = 2_000
const max_challenges_at_once = 50

// These quotas are for each member, and keep a recount quick.
const max_receipts = 5_000
const max_lines = 100_000
const max_returns = 500
const max_credits = 20_000
const max_corrections = 1_000

// A member, and the id of one of their records.
pub type RecordKey = (Code, Code)

pub data ReceiptIndexes {
  id: store.Index<Code>,
  lines_of_member: store.Index<Code>,
  at: store.Index<Moment>,
}

pub ReceiptIndexes is store.Indexes<RecordKey, Entered<Receipt>> {
  fn add_keys(edit self, key: RecordKey, row: Entered<Receipt>) {
    (member, id) = key
    @id.add_unique(id)  // So no receipt counts for two members.
    @lines_of_member.add_amount(member, row.record.lines.size)
    @at.add(row.record.at)
  }
}

pub data CorrectionIndexes { entered: store.Index<(Moment, Int)> }

pub CorrectionIndexes is store.Indexes<RecordKey, EnteredCorrection> {
  fn add_keys(edit self, _key: RecordKey, row: EnteredCorrection) {
    @entered.add((row.entered_at, row.number))
  }
}

pub type State {
  pub time_zone: ZoneName = "UTC",
  pub terms: store.Table<Date, Terms> = store.Table(),  // by their first day
  pub challenges: store.Table<Code, Challenge> = store.Table(),
  pub receipts: store.Table<RecordKey, Entered<Receipt>, store.InMemory, ReceiptIndexes> =
    store.Table(),
  pub returns: store.Table<RecordKey, Entered<Return>> = store.Table(),
  pub activations: store.Table<RecordKey, Entered<Activation>> = store.Table(),
  pub credits: store.Table<RecordKey, Entered<Credit>> = store.Table(),
  pub corrections: store.Table<RecordKey, EnteredCorrection, store.InMemory, CorrectionIndexes> =
    store.Table(),
}

pub State is store.Tables

pub const database = saved_state.Database<State>.new()

pub fn State.program(self) -> Program {
  claim result.time_zone == @time_zone
  claim every from: Date { result.terms.get(from) == @terms.row(from) }
  claim every id: Code { result.challenges.get(id) == @challenges.row(id) }

  Program {
    time_zone: @time_zone,
    terms: @terms.all().to_map(),
    challenges: @challenges.all().to_map(),
  }
}

// The time of the latest receipt that any member has.
fn State.last_shopped_at(self) -> Instant? {
  claim every key: RecordKey {
    if @receipts.row(key) is some(row) { result is some(last) and row.record.at <= last }
  }

  @receipts.all_by(it => it.at).reversed().limit(1).values().first()?.record.at
}

// Whether the edits to the program could take points from a saved receipt. A new challenge can't,
// whatever its dates. `before` has to be a copy from earlier in the same change.
pub fn State.changes_the_past(self, before: State) -> Bool {
  last_at = before.last_shopped_at() else return false
  last_day = zone_named(before.time_zone).to_local(last_at).date
  keeps_terms =
    @terms.all_changes(before.terms, (from, saved, new) => saved == new or last_day < from)
  keeps_challenges = @challenges.all_changes(before.challenges, (_, saved, new) => {
    saved is not some(offered) or saved == new or last_day < offered.from
  })

  not (@time_zone == before.time_zone and keeps_terms and keeps_challenges)
}

pub fn State.history_of(self, member: Code) -> History {
  // A recount has all of this member's records, and nobody else's.
  claim every id: Code {
    result.receipts.get(id) == @receipts.row((member, id))?.record
  }

  claim every id: Code { result.returns.get(id) == @returns.row((member, id))?.record }
  claim every id: Code {
    result.activations.get(id) == @activations.row((member, id))?.record
  }

  History {
    receipts: by_id(member, @receipts.all().under(member).to_map(), row => row.record),
    returns: by_id(member, @returns.all().under(member).to_map(), row => row.record),
    activations: by_id(member, @activations.all().under(member).to_map(), row => row.record),
  }
}

pub fn State.payments_to(self, member: Code) -> Payments {
  claim every id: Code { result.credits.get(id) == @credits.row((member, id))?.record }
  claim every id: Code { result.corrections.get(id) == @corrections.row((member, id)) }

  Payments {
    credits: by_id(member, @credits.all().under(member).to_map(), row => row.record),
    corrections: by_id(member, @corrections.all().under(member).to_map(), row => row),
  }
}

// Every member's corrections from a day in the program's zone, oldest first.
pub fn State.corrections_on(self, day: Date) -> List<ShownRecord<Correction>> {
  zone = zone_named(@time_zone)

  var shown = List<ShownRecord<Correction>>()
  for found in @corrections.all_by(it => it.entered).from(zone.start_of_day(day)) {
    ((member, id), row) = (found.key(), found.value())
    if zone.to_local(row.entered_at).date > day { break }
    shown.push(row.without_number().shown(id, member))
  }

  shown
}

fn by_id<Row, T: Copy + Owned + Equal>(
  member: Code,
  rows: Map<RecordKey, Row>,
  part: pure fn(Row) -> T,
) -> Map<Code, T> {
  proved require every key, _ in rows { key.0 == member }
  claim every id: Code {
    result.get(id) == rows.get((member, id)).map(row => part(row))
  }

  var records = Map<Code, T>()
  for (_, id), row in rows {
    invariant every other: Code {
      records.get(other)
        == if _rest.has((member, other)) {
          none
        } else {
          rows.get((member, other)).map(row => part(row))
        }
    }

    records[id] = part(row)
  }

  records
}

pub fn State.returns_of(self, member: Code, receipt: Code) -> List<Return> {
  claim every returned in result { returned.receipt == receipt }
  claim every id: Code {
    if @returns.row((member, id)) is some(row) and row.record.receipt == receipt {
      result.has(row.record)
    }
  }

  @returns.all().under(member).values().filter_map(row => {
    if row.record.receipt == receipt { some(row.record) } else { none }
  })
}

fn State.has_possible_returns(self, member: Code, receipt: Code) -> Bool {
  its_returns = @returns_of(member, receipt)
  row = @receipts.get((member, receipt)) else return its_returns.is_empty()
  refusal(row.record, its_returns) is none
}

pub spec fn State.may_correct(self, member: Code, sent: Correction) -> Bool {
  any earned: Int {
    earns(@program(), @history_of(member), sent.item(), earned)
      and is_fair(@program(), @payments_to(member), sent, sent.item(), earned)
  }
}

pub spec fn State.agent_may_pay(self, member: Code, sent: Correction) -> Bool {
  is_safe_to_pay(@program(), @history_of(member), @payments_to(member), sent.item(), sent.points)
}

// Credits and corrections don't count, since a mistyped member can have those.
pub spec fn State.has_records(self, member: Code) -> Bool {
  any id: Code {
    @receipts.row((member, id)) is not none
      or @returns.row((member, id)) is not none
      or @activations.row((member, id)) is not none
  }
}

pub State is saved_state.Stored {
  keeps_members = true  // The library's "members" are our staff, and not the shoppers.

  // This runs after every change, whichever route made it. If a rule is broken, nothing is saved.
  fn rules(before: State, after: State, edit tx: Tx) {
    // A new table won't compile until it's listed here.
    State { time_zone, terms, challenges, receipts, returns, activations, credits, corrections } =
      after

    is_manager = tx.role >= Role.manager.rank
    only_managers = (is_manager or time_zone == before.time_zone)
      and terms.all_changes(before.terms, (_, _, _) => is_manager)
      and challenges.all_changes(before.challenges, (_, _, _) => is_manager)
    kept_only_managers = tx.keeps_rule("only a manager changes the program", only_managers)
    proved require kept_only_managers

    managers_withdraw = receipts.all_changes(
      before.receipts,
      (_, _, new) => new is not none or is_manager,
    )
      and returns.all_changes(before.returns, (_, _, new) => new is not none or is_manager)
      and activations.all_changes(before.activations, (_, _, new) => new is not none or is_manager)
      and credits.all_changes(before.credits, (_, _, new) => new is not none or is_manager)
    kept_managers_withdraw = tx.keeps_rule("only a manager withdraws a record", managers_withdraw)
    proved require kept_managers_withdraw

    never_edited = receipts.all_changes(
      before.receipts,
      (_, saved, new) => saved is none or new is none,
    )
      and returns.all_changes(before.returns, (_, saved, new) => saved is none or new is none)
      and credits.all_changes(before.credits, (_, saved, new) => saved is none or new is none)
    kept_never_edited = tx.keeps_rule("a saved record doesn't change", never_edited)
    proved require kept_never_edited

    are_final = corrections.all_old_rows(before.corrections, _ => false)
    kept_are_final = tx.keeps_rule("a correction is never edited or withdrawn", are_final)
    proved require kept_are_final

    agents_only_pay = corrections.all_changes(before.corrections, (_, _, new) => {
      is_manager or (new is some(row) and row.record.points > 0 and not row.record.goodwill)
    })

    kept_agents_only_pay =
      tx.keeps_rule("only a manager takes points back or gives goodwill", agents_only_pay)
    proved require kept_agents_only_pay

    // These are only proved, since testing them would look up and recount the member a second time.
    if not tx.skips_proof {
      proved require every key: RecordKey {
        if before.corrections.row(key) is none and corrections.row(key) is some(row) {
          before.may_correct(key.0, row.record)
        }
      }

      proved require every key: RecordKey {
        if before.corrections.row(key) is none and corrections.row(key) is some(row) {
          is_manager or before.agent_may_pay(key.0, row.record)
        }
      }

      proved require every key: RecordKey {
        if before.corrections.row(key) is none and corrections.row(key) is some(row) {
          not row.record.goodwill or before.has_records(key.0)
        }
      }
    }

    only_earlier = activations.all_changes(
      before.activations,
      (_, saved, new) => match (saved, new) {
        (some(first), some(second)) => second.record.at < first.record.at
        else => true
      },
    )

    kept_only_earlier =
      tx.keeps_rule("an activation only gives way to an earlier one", only_earlier)
    proved require kept_only_earlier

    were_bought = receipts.all_changes(
      before.receipts,
      ((member, id), _, _) => after.has_possible_returns(member, id),
    )
      and returns.all_changes(before.returns, ((member, _), _, new) => {
        new is not some(row) or after.has_possible_returns(member, row.record.receipt)
      })

    tx.guard_rule("nobody returns more than they bought", were_bought)

    tx.guard_rule(
      "the terms are within their quota",
      terms.size() <= max_terms,
      message: "The program has too many terms.",
    )

    challenges_fit = challenges.all_changes(before.challenges, (_, _, _) => {
      challenges.size() <= max_challenges
        and most_at_once(challenges.all().values()) <= max_challenges_at_once
    })

    tx.guard_rule(
      "the challenges are within their quota",
      challenges_fit,
      message: "The program has too many challenges, in all or on one day.",
    )

    has_room = receipts.all_changes(before.receipts, ((member, _), _, _) => {
      receipts.count_under(member) <= max_receipts
        and receipts.sum_by(it => it.lines_of_member, member) <= max_lines
    })
      and returns.all_changes(
        before.returns,
        ((member, _), _, _) => returns.count_under(member) <= max_returns,
      )
      and credits.all_changes(
        before.credits,
        ((member, _), _, _) => credits.count_under(member) <= max_credits,
      )
      and corrections.all_changes(
        before.corrections,
        ((member, _), _, _) => corrections.count_under(member) <= max_corrections,
      )

    tx.guard_rule(
      "a member is within their quota",
      has_room,
      message: "This member has too many records.",
    )
  }
}
