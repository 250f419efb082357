// Facts about sums and lists, for proofs.

// A sum is no more than another if each item that adds to it has a match there that's no smaller.
// The items' keys differ, so no two share a match.
pub proof fn matched_sum<A: Exact, B: Exact, K: Exact + Equal>(
  few: [A],
  many: [B],
  key: fn(A) -> K,
  its_key: fn(B) -> K,
  amount: fn(A) -> Int,
  its_amount: fn(B) -> Int,
) {
  require few.all_distinct(key) and every other in many { its_amount(other) >= 0 }
  require every item in few {
    amount(item) <= 0 or any other in many {
      its_key(other) == key(item) and amount(item) <= its_amount(other)
    }
  }

  claim few.sum(amount) <= many.sum(its_amount)
  decreases few.size

  if few.last() is some(item) {
    spec rest = few[..few.size - 1]
    if many.find_where(other => its_key(other) == key(item) and amount(item) <= its_amount(other))
        is some(at) {
      sum_without(many, at, its_amount)
      matched_sum(rest, many.without(at), key, its_key, amount, its_amount)
    } else {
      matched_sum(rest, many, key, its_key, amount, its_amount)
    }
  }
}

pub proof fn reordered_parts<T: Exact, U: Exact + Equal>(
  items: [T],
  reordered: [T],
  part: fn(T) -> [U],
) {
  require is_permutation(items, reordered)
  claim is_permutation(items.flat_map(part), reordered.flat_map(part))

  // How often a piece comes is a sum over the items, which their order doesn't change.
  prove every piece in items.flat_map(part) + reordered.flat_map(part) {
    items.flat_map(part).count_of(piece) == reordered.flat_map(part).count_of(piece)
  } by {
    count_in_parts(items, part, piece)

    // The reordered items have the same sum.
    count_in_parts(reordered, part, piece)
    permutation_sum(items, reordered, item => part(item).count_of(piece))
  }
}

proof fn count_in_parts<T: Exact, U: Exact + Equal>(items: [T], part: fn(T) -> [U], piece: U) {
  claim items.flat_map(part).count_of(piece) == items.sum(item => part(item).count_of(piece))
}
