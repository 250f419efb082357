// Who entered a record and when, as it's saved and as it's shown.
import format { Flat }
import json { Json }
import ./values { Code }

// `entered_by` is an account's id. Neither it nor `entered_at` affects points.
pub data Entered<T> { record: T, entered_at: Moment, entered_by: Text }

// Only a list of several members' records has `member`.
pub data ShownRecord<T> {
  member: Code?,
  id: Code,
  record: Flat<T>,
  entered_at: Moment,
  entered_by: Text,
}

pub ShownRecord<T: Json> is Json

pub fn Entered.shown(take self, id: Code, member: Code? = none) -> ShownRecord<T> {
  Entered { record, entered_at, entered_by } = take self
  ShownRecord { member, id, record: Flat(record), entered_at, entered_by }
}
