part of ledger

spec fn return_ids(steps: [(Instant, Step)]) -> [Code] {
  steps.flat_map(step => if step.1 is :goods_returned(id) { [id] } else { [] })
}

spec fn has_each_purchase(steps: [(Instant, Step)], bought: [Visit]) -> Bool {
  (every position in 0..bought.size {
    any step in steps { step.1 is :purchase(its) and its == position }
  })
    and every step in steps {
      if step.1 is :purchase(position) { position < bought.size and step.0 == bought[position].at }
    }
}

// Whether two steps from one moment are in order.
spec fn may_follow(earlier: Step, later: Step) -> Bool {
  :purchase(position) = later else return true
  match earlier {
    :activation(_) => true
    :purchase(other) => other < position
    :goods_returned(_) => false
  }
}

spec fn are_by_kind(steps: [(Instant, Step)]) -> Bool {
  every later in 0..steps.size {
    every earlier in 0..later { may_follow(steps[earlier].1, steps[later].1) }
  }
}

proof fn same_return_ids(steps: [(Instant, Step)], reordered: [(Instant, Step)]) {
  require is_permutation(steps, reordered)
  claim is_permutation(return_ids(steps), return_ids(reordered))

  sums.reordered_parts(steps, reordered, step => if step.1 is :goods_returned(id) {
    [id]
  } else {
    []
  })
}

spec fn are_scheduled(steps: [(Instant, Step)], bought: [Visit]) -> Bool {
  has_each_purchase(steps, bought) and every later in 0..steps.size {
    every earlier in 0..later {
      steps[earlier].0 < steps[later].0
        or (steps[earlier].0 == steps[later].0 and may_follow(steps[earlier].1, steps[later].1))
    }
  }
}

spec fn purchases_in(steps: [(Instant, Step)]) -> Int {
  steps.count(step => step.1 is :purchase(_))
}

// The purchases come in the order of the visits, and those before a return are the ones from no
// later than it.
proof fn purchases_before(steps: [(Instant, Step)], bought: [Visit], done: Int) {
  require are_scheduled(steps, bought) and are_in_order(bought) and 0 <= done <= steps.size

  spec so_far = purchases_in(steps[..done])
  claim 0 <= so_far <= bought.size
  claim every at, step in steps {
    if step.1 is :purchase(position) { (position < so_far) == (at < done) }
  }

  claim if done == steps.size { so_far == bought.size }
  claim if done < steps.size and steps[done].1 is :purchase(position) { position == so_far }
  claim if done < steps.size and steps[done].1 is :goods_returned(_) {
    every position, visit in bought { (position < so_far) == (visit.at <= steps[done].0) }
  }

  decreases done

  if done > 0 { purchases_before(steps, bought, done - 1) }
}

// Whether the entries are the first `replayed` of a count's visits, and the returns it has taken
// back.
spec fn have_led_to(history: History, entries: [Entry], count: Count, replayed: Int) -> Bool {
  0 <= replayed <= count.as_bought.size
    and replayed <= count.earned.size
    and receipts_in(entries) == count.as_bought[..replayed].map(visit => visit.receipt)
    and returns_with(history, returns_in(entries)) == count.taken_back
    and total(entries) == points_in(count.earned[..replayed])
}

proof fn one_more_step(steps: [(Instant, Step)], done: Int) {
  require 0 <= done < steps.size
  claim purchases_in(steps[..done + 1])
    == purchases_in(steps[..done]) + if steps[done].1 is :purchase(_) { 1 } else { 0 }
  claim return_ids(steps[..done + 1])
    == return_ids(steps[..done]) + if steps[done].1 is :goods_returned(id) { [id] } else { [] }
}

proof fn one_more_entry(history: History, entries: [Entry], entry: Entry) {
  spec after = entries + [entry]
  claim total(after) == total(entries) + worth(entry)
  claim receipts_in(after)
    == receipts_in(entries) + if entry.event is :purchase(visit, _) { [visit.receipt] } else { [] }
  claim returns_in(after)
    == returns_in(entries) + if entry.event is :goods_returned(id, _, _) { [id] } else { [] }
  claim if entry.event is :goods_returned(id, _, _) and history.returns.get(id) is some(returned) {
    returns_with(history, returns_in(after))
      == returns_with(history, returns_in(entries)) + [returned]
  }
}

proof fn same_receipts(program: Program, history: History, count: Count) {
  require count.is_right(program, history)
  claim count.visits.size == count.as_bought.size == count.earned.size
  claim every position, visit in count.as_bought {
    (visit.receipt, visit.at) == (count.visits[position].receipt, count.visits[position].at)
  }
}

proof fn is_due_now(
  program: Program,
  history: History,
  entries: [Entry],
  count: Count,
  replayed: Int,
) {
  require count.is_right(program, history) and have_led_to(history, entries, count, replayed)
  claim is_due_so_far(program, history, entries)

  same_receipts(program, history, count)
}

proof fn nothing_yet(program: Program, history: History, count: Count) {
  require count.is_right(program, history) and count.taken_back.is_empty()
  claim is_due_so_far(program, history, [])

  is_due_now(program, history, [], count, 0)
}

proof fn all_is_due(program: Program, history: History, entries: [Entry], count: Count) {
  require count.is_right(program, history)
    and have_led_to(history, entries, count, count.as_bought.size)
  require is_permutation(returns_in(entries), history.returns.keys())
  claim is_due(program, history, total(entries))

  prove returns_with(history, history.returns.keys()) == history.returns.values()

  sums.reordered_parts(
    returns_in(entries),
    history.returns.keys(),
    id => if history.returns.get(id) is some(returned) { [returned] } else { [] },
  )
  prove is_permutation(count.taken_back, history.returns.values())
  prove every id, receipt in history.receipts {
    returns.kept_lines(id, receipt.lines, count.taken_back)
      == returns.kept_lines(id, receipt.lines, history.returns.values())
  } by {
    returns.in_any_order(id, receipt.lines, count.taken_back, history.returns.values())
  }

  due.shown_by(program, history, Visits { all: count.visits })
}
