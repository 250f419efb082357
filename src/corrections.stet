// Why a new correction is refused. correction_routes.stet has the error for each reason.
import ./books { Books }
import ./owed { earns, is_fair, is_safe_to_pay }
import ./payments { Correction, Payments }
import ./program { Program }
import ./records { History }
import ./state { State }
import ./values { Code }

// If several of these apply, the first is given. The last two are only for an agent, and `most` is
// the largest correction of the same kind that the limit would let through.
pub type Refusal =
  | no_records
  | no_such_challenge
  | over_items_limit(most: Int)
  | negative_credits
  | over_total_owed(most: Int)

// An agent who sends one of these is refused before anything else, even if it's already saved.
pub fn is_for_managers(sent: Correction) -> Bool { sent.points < 0 or sent.goodwill }

// This counts every saved record, and not just those up to now. Otherwise a clock that was set back
// would hide the last correction, and it could be paid again.
pub fn refusal(state: State, member: Code, sent: Correction, is_manager: Bool) -> Refusal? {
  proved require is_manager or not is_for_managers(sent)
  claim (result is some(:no_records)) == (sent.goodwill and not state.has_records(member))
  claim if result is none { state.may_correct(member, sent) }
  claim if result is none { is_manager or state.agent_may_pay(member, sent) }

  // Goodwill needn't be owed, so nothing else would stop it going to a mistyped member.
  history = state.history_of(member)
  if sent.goodwill and history.is_empty() { return :no_records }

  program = state.program()
  books = Books.of(program, history, state.payments_to(member))
  if item_refusal(books, program, sent) is some(why) { return why }
  if is_manager { none } else { agent_refusal(books, sent) }
}

// Judges a correction by its own item, whoever sends it.
fn item_refusal(books: Books, program: Program, sent: Correction) -> Refusal? {
  // Whatever is allowed is fair, and whatever is fair is allowed.
  claim every history: History, paid: Payments {
    if books.all_sums_match(program, history, paid) {
      any earned: Int {
        earns(program, history, sent.item(), earned)
          and is_fair(program, paid, sent, sent.item(), earned) == (result is none)
      }
    }
  }

  claim if result is some(:over_items_limit(most)) { sent.points.abs() > most }

  item = sent.item()
  tally = books.tally(item)
  room = if sent.goodwill and item is :challenge(id) {
    offered = program.challenges.get(id) else return :no_such_challenge
    offered.bonus - tally.credited - tally.corrected - tally.goodwill
  } else if sent.points > 0 {
    tally.owed
  } else {
    -tally.owed
  }

  most = max(room, 0)
  if sent.points.abs() > most { :over_items_limit(most) } else { none }
}

// Judges whether an agent may make a payment that's within its item's limit.
fn agent_refusal(books: Books, sent: Correction) -> Refusal? {
  proved require sent.points > 0

  // It's safe to pay what's allowed, or else the most that the agent is told.
  claim every program: Program, history: History, paid: Payments {
    if books.all_sums_match(program, history, paid) {
      match result {
        none => is_safe_to_pay(program, history, paid, sent.item(), sent.points)
        some(:over_total_owed(most)) =>
          most == 0 or is_safe_to_pay(program, history, paid, sent.item(), most)
        else => true
      }
    }
  }

  tally = books.tally(sent.item())
  prove every program: Program, history: History, paid: Payments {
    if books.all_sums_match(program, history, paid) {
      tally.is_of(program, history, paid, sent.item())
    }
  }

  // Credits that come to less than 0 may be a slip.
  if tally.credited < 0 { return :negative_credits }

  // A till may have posted this item's points with another's.
  most = max(min(tally.owed, books.unsettled().owed), 0)
  if sent.points > most { :over_total_owed(most) } else { none }
}
