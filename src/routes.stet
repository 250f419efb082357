// The limits and replies that several of the route modules share.
import error
import json { Json }
import server/http { Response }
import ./entered { Entered }
import ./values { Code }

// A member who is at every quota can take far more than a request usually may. test/wordiest.stet
// has the one who needs the most memory. `cpu` only limits a step that can't be interrupted, and
// the longest is copying that member's reply.
pub const recount_limits = http.Options { time_limit: 120s, memory: 2 << 30, cpu: 10s }

// A mistyped number mustn't look like a member who has no points.
pub fn no_records() -> error.Error { error.not_found("this member has no records") }

pub fn no_such_challenge() -> error.Error { error.not_found("there's no such challenge") }

// Answers a record whose id is already saved. Sending the same one again is harmless.
pub fn reply_to_resend<T: Json + Equal + Copy + Owned>(
  id: Code,
  saved: Entered<T>,
  sent: T,
) -> Response {
  if saved.record != sent {
    fail error.conflict("a different record already has this id", code: "id_in_use")
  }

  http.json_of(200, saved.shown(id))
}
