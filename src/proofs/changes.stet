part of changes

proof fn all_together(earned: [List<Award>]) {
  spec all = earned.flat_map(awards => awards)
  claim all.sum(award => award.points) == points_in(earned)
  claim if has_no_repeats(earned) { all.all_distinct(award => source_of(award)) }

  decreases earned.size

  if earned.last() is some(last) {
    spec rest = earned[..earned.size - 1]
    all_together(rest)
    prove all == rest.flat_map(awards => awards) + last
  }
}

// How much these awards have gone up by in `later`.
spec fn moved(awards: [MapEntry<Source, Award>], later: Map<Source, Award>) -> Int {
  awards.sum(award => (later.get(award.key)?.points else 0) - award.value.points)
}

// The points of those of these awards that weren't in `earlier`.
spec fn added(awards: [MapEntry<Source, Award>], earlier: Map<Source, Award>) -> Int {
  awards.sum(award => if earlier.has(award.key) { 0 } else { award.value.points })
}

proof fn looked_up(sources: [Source], awards: Map<Source, Award>) {
  require sources.all_distinct(source => source)
  claim sources.sum(source => awards.get(source)?.points else 0)
    == awards.entry_list().sum(award => if sources.has(award.key) { award.value.points } else { 0 })
  decreases sources.size

  if sources.last() is some(last) {
    spec rest = sources[..sources.size - 1]
    looked_up(rest, awards)
  }
}

proof fn moved_and_added(earlier: Map<Source, Award>, later: Map<Source, Award>) {
  claim moved(earlier.entry_list(), later) + added(later.entry_list(), earlier)
    == later.values().sum(award => award.points) - earlier.values().sum(award => award.points)

  looked_up(earlier.keys(), later)
}
