// How the awards of two counts differ.
part proofs/changes

import ./awards { Award, Source, has_no_repeats, points_in, source_of }
import ./values { Code }

pub type Change = gained(Award) | lost(Award) | resized(before: Award, after: Award)

pub spec fn net_points(changes: [Change]) -> Int { changes.sum(change => worth(change)) }

pub spec fn worth(change: Change) -> Int {
  match change {
    :gained(award) => award.points
    :lost(award) => -award.points
    :resized(before, after) => after.points - before.points
  }
}

pub fn Change.points(self) -> Int {
  claim result == worth(self)

  match self {
    :gained(award) => award.points
    :lost(award) => -award.points
    :resized(before, after) => after.points - before.points
  }
}

fn by_source(count: [List<Award>]) -> Map<Source, Award> {
  claim if has_no_repeats(count) {
    result.values().sum(award => award.points) == points_in(count)
  }

  proof all_together(count)
  Map.of(count.flat_map(earned => earned), award => (source_of(award), award))
}

// Each count has the awards of each visit. This leaves out the changes that are worth no points.
pub fn between(before: [List<Award>], after: [List<Award>]) -> List<Change> {
  claim if has_no_repeats(before) and has_no_repeats(after) {
    net_points(result) == points_in(after) - points_in(before)
  }

  (earlier, later) = (by_source(before), by_source(after))

  var changes = List<Change>()
  for source, award in earlier {
    invariant net_points(changes) + moved(_rest.entry_list(), later)
      == moved(earlier.entry_list(), later)

    change: Change = if later.get(source) is some(now) {
      :resized(award, now)
    } else {
      :lost(award)
    }

    if change.points() != 0 { changes.push(change) }
  }

  for source, award in later {
    invariant net_points(changes) + added(_rest.entry_list(), earlier)
      == moved(earlier.entry_list(), later) + added(later.entry_list(), earlier)

    if not earlier.has(source) and award.points != 0 { changes.push(:gained(award)) }
  }

  proof moved_and_added(earlier, later)
  changes
}

// A challenge that's won in both counts, but by different receipts. That changes no points.
pub data Move { challenge: Code, from: Code, to: Code }

pub fn moves_between(before: [List<Award>], after: [List<Award>]) -> List<Move> {
  later = winners(after)
  winners(before).filter_map((challenge, from) => {
    to = try later.get(challenge)
    if to == from { none } else { Move { challenge, from, to } }
  })
}

// The receipt that won each challenge.
fn winners(count: [List<Award>]) -> Map<Code, Code> {
  var receipts = Map<Code, Code>()
  for earned in count {
    for award in earned {
      if award.basis is :challenge(id, _, _) { receipts[id] = award.receipt }
    }
  }

  receipts
}
