// The stored data. Points are never stored: they're recounted from these rows whenever they're
// asked for. rules.stet has the rules that every change to them follows.
part rules

import time { Date }
import server/saved_state { Tx }
import server/store
import ./challenges { Challenge, most_at_once }
import ./entered { Entered, ShownRecord }
import ./owed { earns, is_fair, is_safe_to_pay }
import ./payments { Correction, Credit, EnteredCorrection, Payments }
import ./program { Program, ZoneName, zone_named }
import ./records { Activation, History, Receipt, Return }
import ./returns { refusal }
import ./terms { Terms }
import ./values { Code, Instant }

// Each role can do all that the lower ones can, and can add and remove their accounts. An admin
// can also remove another admin.
pub table Role | rank: Int {
  agent        | 0
  manager      | 1
  admin        | 2
}

// A member, and the id of one of their records.
pub type RecordKey = (Code, Code)

pub data ReceiptIndexes {
  id: store.Index<Code>,
  lines_of_member: store.Index<Code>,
  at: store.Index<Moment>,
}

pub ReceiptIndexes is store.Indexes<RecordKey, Entered<Receipt>> {
  fn add_keys(edit self, key: RecordKey, row: Entered<Receipt>) {
    (member, id) = key
    @id.add_unique(id)  // So no receipt counts for two members.
    @lines_of_member.add_amount(member, row.record.lines.size)
    @at.add(row.record.at)
  }
}

pub data CorrectionIndexes { entered: store.Index<(Moment, Int)> }

pub CorrectionIndexes is store.Indexes<RecordKey, EnteredCorrection> {
  fn add_keys(edit self, _key: RecordKey, row: EnteredCorrection) {
    @entered.add((row.entered_at, row.number))
  }
}

pub type State {
  pub time_zone: ZoneName = "UTC",
  pub terms: store.Table<Date, Terms> = store.Table(),  // by their first day
  pub challenges: store.Table<Code, Challenge> = store.Table(),
  pub receipts: store.Table<RecordKey, Entered<Receipt>, store.InMemory, ReceiptIndexes> =
    store.Table(),
  pub returns: store.Table<RecordKey, Entered<Return>> = store.Table(),
  pub activations: store.Table<RecordKey, Entered<Activation>> = store.Table(),
  pub credits: store.Table<RecordKey, Entered<Credit>> = store.Table(),
  pub corrections: store.Table<RecordKey, EnteredCorrection, store.InMemory, CorrectionIndexes> =
    store.Table(),
}

pub State is store.Tables

pub const database = saved_state.Database<State>.new()

pub fn State.program(self) -> Program {
  claim result.time_zone == @time_zone
  claim every from: Date { result.terms.get(from) == @terms.row(from) }
  claim every id: Code { result.challenges.get(id) == @challenges.row(id) }

  Program {
    time_zone: @time_zone,
    terms: @terms.all().to_map(),
    challenges: @challenges.all().to_map(),
  }
}

// The time of the latest receipt that any member has.
fn State.last_shopped_at(self) -> Instant? {
  claim every key: RecordKey {
    if @receipts.row(key) is some(row) { result is some(last) and row.record.at <= last }
  }

  @receipts.all_by(it => it.at).reversed().limit(1).values().first()?.record.at
}

// Whether the edits to the program could take points from a saved receipt. A new challenge can't,
// whatever its dates. `before` has to be a copy from earlier in the same change.
pub fn State.changes_the_past(self, before: State) -> Bool {
  last_at = before.last_shopped_at() else return false
  last_day = zone_named(before.time_zone).to_local(last_at).date
  keeps_terms =
    @terms.all_changes(before.terms, (from, saved, new) => saved == new or last_day < from)
  keeps_challenges = @challenges.all_changes(before.challenges, (_, saved, new) => {
    saved is not some(offered) or saved == new or last_day < offered.from
  })

  not (@time_zone == before.time_zone and keeps_terms and keeps_challenges)
}

pub fn State.history_of(self, member: Code) -> History {
  // A recount has all of this member's records, and nobody else's.
  claim every id: Code {
    result.receipts.get(id) == @receipts.row((member, id))?.record
  }

  claim every id: Code { result.returns.get(id) == @returns.row((member, id))?.record }
  claim every id: Code {
    result.activations.get(id) == @activations.row((member, id))?.record
  }

  History {
    receipts: by_id(member, @receipts.all().under(member).to_map(), row => row.record),
    returns: by_id(member, @returns.all().under(member).to_map(), row => row.record),
    activations: by_id(member, @activations.all().under(member).to_map(), row => row.record),
  }
}

pub fn State.payments_to(self, member: Code) -> Payments {
  claim every id: Code { result.credits.get(id) == @credits.row((member, id))?.record }
  claim every id: Code { result.corrections.get(id) == @corrections.row((member, id)) }

  Payments {
    credits: by_id(member, @credits.all().under(member).to_map(), row => row.record),
    corrections: by_id(member, @corrections.all().under(member).to_map(), row => row),
  }
}

// Every member's corrections from a day in the program's zone, oldest first.
pub fn State.corrections_on(self, day: Date) -> List<ShownRecord<Correction>> {
  zone = zone_named(@time_zone)

  var shown = List<ShownRecord<Correction>>()
  for found in @corrections.all_by(it => it.entered).from(zone.start_of_day(day)) {
    ((member, id), row) = (found.key(), found.value())
    if zone.to_local(row.entered_at).date > day { break }
    shown.push(row.without_number().shown(id, member))
  }

  shown
}

fn by_id<Row, T: Copy + Owned + Equal>(
  member: Code,
  rows: Map<RecordKey, Row>,
  part: pure fn(Row) -> T,
) -> Map<Code, T> {
  proved require every key, _ in rows { key.0 == member }
  claim every id: Code {
    result.get(id) == rows.get((member, id)).map(row => part(row))
  }

  var records = Map<Code, T>()
  for (_, id), row in rows {
    invariant every other: Code {
      records.get(other)
        == if _rest.has((member, other)) {
          none
        } else {
          rows.get((member, other)).map(row => part(row))
        }
    }

    records[id] = part(row)
  }

  records
}

pub fn State.returns_of(self, member: Code, receipt: Code) -> List<Return> {
  claim every returned in result { returned.receipt == receipt }
  claim every id: Code {
    if @returns.row((member, id)) is some(row) and row.record.receipt == receipt {
      result.has(row.record)
    }
  }

  @returns.all().under(member).values().filter_map(row => {
    if row.record.receipt == receipt { some(row.record) } else { none }
  })
}
