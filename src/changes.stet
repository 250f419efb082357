// How the awards of two counts differ.
import ./awards { Award }
import ./values { Code }

pub type Change = gained(Award) | lost(Award) | resized(before: Award, after: Award)

pub fn Change.points(self) -> Int {
  match self {
    :gained(award) => award.points
    :lost(award) => -award.points
    :resized(before, after) => after.points - before.points
  }
}

// What makes an award in one count the same award in another. A challenge that's won by another
// receipt is still the same bonus.
type Source = purchase(receipt: Code) | tier_bonus(receipt: Code) | challenge(id: Code)

fn source_of(award: Award) -> Source {
  match award.basis {
    :purchase(_) => :purchase(award.receipt)
    :tier_bonus(_, _, _) => :tier_bonus(award.receipt)
    :challenge(id, _, _) => :challenge(id)
  }
}

fn by_source(count: [List<Award>]) -> Map<Source, Award> {
  Map.of(count.flat_map(earned => earned), award => (source_of(award), award))
}

// Each count has the awards of each visit. This leaves out the changes that are worth no points.
pub fn between(before: [List<Award>], after: [List<Award>]) -> List<Change> {
  (earlier, later) = (by_source(before), by_source(after))

  var changes = List<Change>()
  for source, award in earlier {
    change: Change = if later.get(source) is some(now) {
      :resized(award, now)
    } else {
      :lost(award)
    }

    if change.points() != 0 { changes.push(change) }
  }

  for source, award in later {
    if not earlier.has(source) and award.points != 0 { changes.push(:gained(award)) }
  }

  changes
}
