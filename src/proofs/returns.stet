part of returns

pub proof fn nothing_returned(receipt: Code, lines: [Line]) {
  claim kept_lines(receipt, lines, []) == lines
}

pub proof fn one_more_return(receipt: Code, lines: [Line], earlier: [Return], returned: Return) {
  spec before = kept_lines(receipt, lines, earlier)
  spec after = kept_lines(receipt, lines, earlier + [returned])
  claim if returned.receipt != receipt { after == before }
  claim if returned.receipt == receipt {
    every at in 0..lines.size {
      after[at] == Line {
        ..before[at],
        quantity: max(before[at].quantity - units_of(returned.items, at + 1), 0),
      }
    }
  }
}

pub proof fn more_returns_take_no_less(
  few: Map<Code, Return>,
  many: Map<Code, Return>,
  receipt: Code,
  line: Int,
) {
  require every id, back in few { many.get(id) == back or back.receipt != receipt }
  claim units_returned(few.values(), receipt, line) <= units_returned(many.values(), receipt, line)

  sums.matched_sum(
    few.entry_list(),
    many.entry_list(),
    entry => entry.key,
    entry => entry.key,
    entry => if entry.value.receipt == receipt { units_of(entry.value.items, line) } else { 0 },
    entry => if entry.value.receipt == receipt { units_of(entry.value.items, line) } else { 0 },
  )
}

pub proof fn in_any_order(receipt: Code, lines: [Line], taken_back: [Return], reordered: [Return]) {
  require is_permutation(taken_back, reordered)
  claim kept_lines(receipt, lines, taken_back) == kept_lines(receipt, lines, reordered)
}
