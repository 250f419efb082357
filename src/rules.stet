// The rules that every change to the tables follows, whichever route makes it. If one is broken,
// nothing is saved. They're enforced in three ways:
// - `keeps_rule` is checked on every change, and the line after it proves that no route breaks it.
// - `proved require` alone is only proved.
// - `guard_rule` is only checked on every change.
part of state

pub State is saved_state.Stored {
  keeps_members = true  // The library's "members" are our staff, and not the shoppers.

  fn rules(before: State, after: State, edit tx: Tx) {
    // A new table won't compile until it's listed here, as a reminder to give it rules.
    State {
      time_zone: _,
      terms: _,
      challenges: _,
      receipts: _,
      returns: _,
      activations: _,
      credits: _,
      corrections: _,
    } = after

    who_may_do_what(before, after, edit tx)
    what_never_changes(before, after, edit tx)

    // What a new correction has to meet is only proved, since checking it would look up and recount
    // the member a second time. These lines have to be here, and not in a helper: unless this
    // function has a `proved require` of its own, the helpers' aren't passed on to the routes.
    if not tx.skips_proof {
      proved require corrections_are_fair(before, after)
      proved require is_manager(tx) or agents_pay_safely(before, after)
      proved require goodwill_needs_records(before, after)
    }

    what_can_be_returned(before, after, edit tx)
    quotas(before, after, edit tx)
  }
}

fn is_manager(tx: Tx) -> Bool { tx.role >= Role.manager.rank }

// These are proved, and checked on every change.
fn who_may_do_what(before: State, after: State, edit tx: Tx) {
  may_change = is_manager(tx) or keeps_program(before, after)
  managers_change = tx.keeps_rule("only a manager changes the program", may_change)
  proved require managers_change

  may_withdraw = is_manager(tx) or withdraws_nothing(before, after)
  managers_withdraw = tx.keeps_rule("only a manager withdraws a record", may_withdraw)
  proved require managers_withdraw

  may_send = is_manager(tx) or only_pays(before, after)
  agents_only_pay = tx.keeps_rule("only a manager takes points back or gives goodwill", may_send)
  proved require agents_only_pay
}

fn keeps_program(before: State, after: State) -> Bool {
  after.time_zone == before.time_zone
    and after.terms.all_changes(before.terms, (_, _, _) => false)
    and after.challenges.all_changes(before.challenges, (_, _, _) => false)
}

fn withdraws_nothing(before: State, after: State) -> Bool {
  after.receipts.all_changes(before.receipts, (_, _, new) => new is not none)
    and after.returns.all_changes(before.returns, (_, _, new) => new is not none)
    and after.activations.all_changes(before.activations, (_, _, new) => new is not none)
    and after.credits.all_changes(before.credits, (_, _, new) => new is not none)
}

fn only_pays(before: State, after: State) -> Bool {
  after.corrections.all_changes(before.corrections, (_, _, new) => {
    new is some(row) and row.record.points > 0 and not row.record.goodwill
  })
}

// These are proved, and checked on every change.
fn what_never_changes(before: State, after: State, edit tx: Tx) {
  never_edited = tx.keeps_rule("a saved record doesn't change", edits_no_record(before, after))
  proved require never_edited

  are_final =
    tx.keeps_rule("a correction is never edited or withdrawn", keeps_corrections(before, after))
  proved require are_final

  only_earlier = tx.keeps_rule(
    "an activation only gives way to an earlier one",
    delays_no_activation(before, after),
  )
  proved require only_earlier
}

fn edits_no_record(before: State, after: State) -> Bool {
  after.receipts.all_changes(before.receipts, (_, saved, new) => saved is none or new is none)
    and after.returns.all_changes(before.returns, (_, saved, new) => saved is none or new is none)
    and after.credits.all_changes(before.credits, (_, saved, new) => saved is none or new is none)
}

fn keeps_corrections(before: State, after: State) -> Bool {
  after.corrections.all_old_rows(before.corrections, _ => false)
}

fn delays_no_activation(before: State, after: State) -> Bool {
  after.activations.all_changes(before.activations, (_, saved, new) => match (saved, new) {
    (some(first), some(second)) => second.record.at < first.record.at
    else => true
  })
}

// No correction overpays its item, or takes back points that were earned.
spec fn corrections_are_fair(before: State, after: State) -> Bool {
  every_new_correction(before, after, (member, sent) => before.may_correct(member, sent))
}

// None is for more than the member is owed in all, or corrects an item by more than it earns.
spec fn agents_pay_safely(before: State, after: State) -> Bool {
  every_new_correction(before, after, (member, sent) => before.agent_may_pay(member, sent))
}

spec fn goodwill_needs_records(before: State, after: State) -> Bool {
  every_new_correction(
    before,
    after,
    (member, sent) => not sent.goodwill or before.has_records(member),
  )
}

// Each is judged by what was saved before it.
spec fn every_new_correction(
  before: State,
  after: State,
  holds: fn(Code, Correction) -> Bool,
) -> Bool {
  every key: RecordKey {
    if before.corrections.row(key) is none and after.corrections.row(key) is some(row) {
      holds(key.0, row.record)
    }
  }
}

pub spec fn State.may_correct(self, member: Code, sent: Correction) -> Bool {
  any earned: Int {
    earns(@program(), @history_of(member), sent.item(), earned)
      and is_fair(@program(), @payments_to(member), sent, sent.item(), earned)
  }
}

pub spec fn State.agent_may_pay(self, member: Code, sent: Correction) -> Bool {
  is_safe_to_pay(@program(), @history_of(member), @payments_to(member), sent.item(), sent.points)
}

// Credits and corrections don't count, since a mistyped member can have those.
pub spec fn State.has_records(self, member: Code) -> Bool {
  any id: Code {
    @receipts.row((member, id)) is not none
      or @returns.row((member, id)) is not none
      or @activations.row((member, id)) is not none
  }
}

// This is only checked on every change.
fn what_can_be_returned(before: State, after: State, edit tx: Tx) {
  were_bought = after.receipts.all_changes(
    before.receipts,
    ((member, id), _, _) => after.has_possible_returns(member, id),
  )
    and after.returns.all_changes(before.returns, ((member, _), _, new) => {
      new is not some(row) or after.has_possible_returns(member, row.record.receipt)
    })

  tx.guard_rule("nobody returns more than they bought", were_bought)
}

fn State.has_possible_returns(self, member: Code, receipt: Code) -> Bool {
  its_returns = @returns_of(member, receipt)
  row = @receipts.get((member, receipt)) else return its_returns.is_empty()
  refusal(row.record, its_returns) is none
}

const max_terms = 200
const max_challenges = 2_000
const max_challenges_at_once = 50

// These quotas are for each member, and keep a recount quick.
const max_receipts = 5_000
const max_lines = 100_000
const max_returns = 500
const max_credits = 20_000
const max_corrections = 1_000

// These are only checked on every change. No route tests them, so each has a message for its 409.
fn quotas(before: State, after: State, edit tx: Tx) {
  tx.guard_rule(
    "the terms are within their quota",
    after.terms.size() <= max_terms,
    message: "The program has too many terms.",
  )

  tx.guard_rule(
    "the challenges are within their quota",
    challenges_fit(before, after),
    message: "The program has too many challenges, in all or on one day.",
  )

  tx.guard_rule(
    "a member is within their quota",
    members_have_room(before, after),
    message: "This member has too many records.",
  )
}

fn challenges_fit(before: State, after: State) -> Bool {
  after.challenges.all_changes(before.challenges, (_, _, _) => {
    after.challenges.size() <= max_challenges
      and most_at_once(after.challenges.all().values()) <= max_challenges_at_once
  })
}

fn members_have_room(before: State, after: State) -> Bool {
  after.receipts.all_changes(before.receipts, ((member, _), _, _) => {
    after.receipts.count_under(member) <= max_receipts
      and after.receipts.sum_by(it => it.lines_of_member, member) <= max_lines
  })
    and after.returns.all_changes(before.returns, ((member, _), _, _) => {
      after.returns.count_under(member) <= max_returns
    })
    and after.credits.all_changes(before.credits, ((member, _), _, _) => {
      after.credits.count_under(member) <= max_credits
    })
    and after.corrections.all_changes(before.corrections, ((member, _), _, _) => {
      after.corrections.count_under(member) <= max_corrections
    })
}
