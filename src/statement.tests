// The rules in NOTES.md, tried on random members and programs.
import random { Rng }
import ./model { any_history, any_program, balance_at }
import ./samples { line, noon }

fn statement_of(program: Program, history: History) -> Statement {
  Statement.of(program, history, noon("03-01"))
}

fn any_case(seed: u64) -> (Program, History) {
  var rng = random.new(seed)
  (any_program(edit rng), any_history(edit rng))
}

test "at each moment, the balance is that of a member who never bought what's been returned" (
  seed: u64,
) {
  (program, history) = any_case(seed)
  timeline = statement_of(program, history).timeline
  for index, entry in timeline {
    if timeline.get(index + 1)?.at == entry.at { continue }
    expect entry.balance == balance_at(program, history, entry.at)
    expect entry.balance == Statement.of(program, history, entry.at).balance
  }
}

test "each record is replayed once, and the explained awards add up to the balance" (seed: u64) {
  (program, history) = any_case(seed)
  shown = statement_of(program, history)
  expect shown.timeline.size
    == history.receipts.size + history.returns.size + history.activations.size
  expect shown.timeline.all(entry => entry.points == entry.awards.sum(award => award.points))
  expect shown.balance == shown.timeline.sum(entry => entry.points)
}

fn shuffled<V: Copy + Owned>(records: Map<Code, V>, edit rng: Rng) -> Map<Code, V> {
  var ids = records.keys()
  rng.shuffle(edit ids)
  Map.of(ids, id => (id, records[id]))
}

test "the order in which records were entered changes nothing" (seed: u64) {
  (program, history) = any_case(seed)
  var rng = random.new(seed)
  reordered = History {
    receipts: shuffled(history.receipts, edit rng),
    returns: shuffled(history.returns, edit rng),
    activations: shuffled(history.activations, edit rng),
  }

  expect statement_of(program, reordered) == statement_of(program, history)
}

test "excluded goods change no award and no status" (seed: u64) {
  (program, history) = any_case(seed)
  var with_tobacco = copy history
  for id, receipt in history.receipts {
    with_tobacco.receipts[id].lines = receipt.lines + [line("tobacco 500")]
  }

  (plain, smoky) = (statement_of(program, history), statement_of(program, with_tobacco))
  expect smoky.timeline.map(entry => entry.awards) == plain.timeline.map(entry => entry.awards)
  expect smoky.status == plain.status
}

test "a return never gains points or leaves a debt" (seed: u64) {
  (program, history) = any_case(seed)
  for entry in statement_of(program, history).timeline {
    expect entry.balance >= 0
    if entry.record is :goods_returned { expect entry.awards.all(award => award.points < 0) }
  }
}

test "a late receipt never costs points" (seed: u64) {
  (program, history) = any_case(seed)
  balance = statement_of(program, history).balance
  for late in history.receipts.keys() {
    var earlier = copy history
    earlier.receipts.retain((id, _) => id != late)
    earlier.returns.retain((_, returned) => returned.receipt != late)
    expect statement_of(program, earlier).balance <= balance
  }
}

test "a challenge is shown as won if its bonus is held, and otherwise as short" (seed: u64) {
  (program, history) = any_case(seed)
  shown = Statement.of(program, history, noon("01-01") + 24h * Int(seed % 45))
  explained = shown.timeline.flat_map(entry => entry.awards)

  for standing in shown.challenges {
    held =
      explained.filter(award => award.challenge == standing.challenge).sum(award => award.points)
    expect held == if standing.outcome is :won { standing.bonus } else { 0 }

    is_short = match standing.short_by {
      :days(count) | :weeks(count) | :departments(count) => count > 0
      :spend(amount) => amount > 0
    }

    expect is_short == (standing.outcome is not :won)
  }
}
