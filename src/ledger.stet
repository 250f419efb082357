// Replays a member's records in time order, and notes what each one did to their points.
//
// A return has no rules of its own. The visits so far are counted again as if the goods had never
// been bought, the member loses the difference, and the replay goes on from that count.
part proofs/ledger

import ./awards { Award, has_no_repeats, points_in }
import ./changes { Change, Move, net_points }
import ./count { Count }
import ./due { Visits, is_due, points_for }
import ./program { Program }
import ./records { History, Return }
import ./returns
import ./sums
import ./values { Code, Instant }
import ./visits { Visit, are_in_order, are_visits_of }

pub type Event =
  | activation(challenge: Code)
  | purchase(visit: Visit, awards: List<Award>)
  | goods_returned(id: Code, changes: List<Change>, moves: List<Move>)

pub data Entry { at: Instant, event: Event }

pub spec fn worth(entry: Entry) -> Int {
  match entry.event {
    :activation(_) => 0
    :purchase(_, earned) => earned.sum(award => award.points)
    :goods_returned(_, taken_back, _) => net_points(taken_back)
  }
}

pub fn Entry.points(self) -> Int {
  claim result == worth(self)

  match @event {
    :activation(_) => 0
    :purchase(_, earned) => earned.sum(award => award.points)
    :goods_returned(_, taken_back, _) => taken_back.sum(change => change.points())
  }
}

// A record that's waiting to be replayed.
type Step = activation(challenge: Code) | purchase(position: Size) | goods_returned(id: Code)

// Records from the same moment stay in the order that they're added here, since the sort is stable.
fn steps_in_order(history: History, bought: [Visit]) -> List<(Instant, Step)> {
  proved require are_in_order(bought)
  claim are_scheduled(result, bought)
  claim is_permutation(return_ids(result), history.returns.keys())

  var steps = List<(Instant, Step)>()
  for id in history.activations.keys().sorted() {
    invariant every step in steps { step.1 is :activation(_) }

    steps.push((history.activations[id].at, :activation(id)))
  }

  for position, visit in bought {
    invariant has_each_purchase(steps, bought[..position]) and are_by_kind(steps)
    invariant every step in steps { step.1 is not :goods_returned(_) }

    steps.push((visit.at, :purchase(position)))
  }

  return_order = history.returns.keys().sorted()
  for done, id in return_order {
    invariant has_each_purchase(steps, bought) and are_by_kind(steps)
    invariant return_ids(steps) == return_order[..done]

    steps.push((history.returns[id].at, :goods_returned(id)))
  }

  spec unsorted = steps
  steps.sort_by(step => step.0)
  proof same_return_ids(steps, unsorted)
  steps
}

pub spec fn total(entries: [Entry]) -> Int { entries.sum(entry => worth(entry)) }

spec fn receipts_in(entries: [Entry]) -> [Code] {
  entries.flat_map(entry => if entry.event is :purchase(visit, _) { [visit.receipt] } else { [] })
}

spec fn returns_in(entries: [Entry]) -> [Code] {
  entries.flat_map(entry => if entry.event is :goods_returned(id, _, _) { [id] } else { [] })
}

// Whether these first entries add up to what their receipts would have earned, had the goods in
// their returns never been bought.
pub spec fn is_due_so_far(program: Program, history: History, entries: [Entry]) -> Bool {
  any visits: Visits {
    so_far = visits.all.first_items(receipts_in(entries).size)
    are_visits_of(program, history, returns_with(history, returns_in(entries)), visits.all)
      and so_far.map(visit => visit.receipt) == receipts_in(entries)
      and total(entries) == points_for(program, history, so_far)
  }
}

spec fn returns_with(history: History, ids: [Code]) -> [Return] {
  ids.flat_map(id => if history.returns.get(id) is some(returned) { [returned] } else { [] })
}

pub fn replay(program: Program, history: History) -> List<Entry> {
  claim every end in 0..=result.size { is_due_so_far(program, history, result[..end]) }
  claim is_due(program, history, total(result))
  claim every entry in result {
    if entry.event is :goods_returned(_, _, _) { worth(entry) <= 0 }
  }

  var count = Count.of(program, history, taken_back: []), entries = List<Entry>()
  steps = steps_in_order(history, count.as_bought)
  spec bought = count.as_bought
  proof nothing_yet(program, history, count)

  for done, (at, step) in steps {
    spec replayed = purchases_in(steps[..done])

    invariant count.is_right(program, history) and count.as_bought == bought
    invariant have_led_to(history, entries, count, replayed)
    invariant returns_in(entries) == return_ids(steps[..done])
    invariant every end in 0..=entries.size { is_due_so_far(program, history, entries[..end]) }
    invariant every entry in entries {
      if entry.event is :goods_returned(_, _, _) { worth(entry) <= 0 }
    }

    proof purchases_before(steps, bought, done)
    proof same_receipts(program, history, count)
    event: Event = match step {
      :activation(challenge) => :activation(challenge)
      :purchase(position) => :purchase(count.as_bought[position], count.earned[position])
      :goods_returned(id) => {
        so_far = count.visits.partition_point(visit => visit.at <= at)
        prove so_far == replayed
        (taken_back, moves) = take_back(edit count, program, history, history.returns[id], so_far)
        :goods_returned(id, taken_back, moves)
      }
    }

    spec earlier = entries
    entries.push(Entry { at, event })
    proof one_more_entry(history, earlier, entries[earlier.size])
    proof one_more_step(steps, done)
    prove have_led_to(history, entries, count, purchases_in(steps[..done + 1]))
    proof is_due_now(program, history, entries, count, purchases_in(steps[..done + 1]))
    prove every end in 0..=earlier.size { entries[..end] == earlier[..end] }
  }

  proof purchases_before(steps, bought, steps.size)
  proof all_is_due(program, history, entries, count)
  entries
}

// Returns what a return does to the awards of the first `so_far` visits.
fn take_back(
  edit count: Count,
  program: Program,
  history: History,
  returned: Return,
  so_far: Size,
) -> (List<Change>, List<Move>) {
  proved require count.is_right(program, history) and so_far <= count.visits.size
  claim count.is_right(program, history) and count.taken_back == old count.taken_back + [returned]
  claim count.as_bought == old count.as_bought and count.earned.size == (old count.earned).size
  claim net_points(result.0)
    == points_in(count.earned[..so_far]) - points_in((old count.earned)[..so_far])
  claim net_points(result.0) <= 0

  paid = copy count.earned[..so_far]
  count.take_back(program, history, returned)
  proof due.more_visits_earn_no_less(
    program,
    history,
    history,
    count.visits[..so_far],
    (old count.visits)[..so_far],
  )
  now = count.earned[..so_far]
  (changes.between(paid, now), changes.moves_between(paid, now))
}
