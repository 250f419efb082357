import ./samples { line, receipt, return_of }

test "returns are limited to what was bought, all of them together" {
  bought = receipt("01-05", ["deli 4 3", "dairy 1"])
  (one, two) = (return_of("r", "01-05", [(1, 1)]), return_of("r", "01-09", [(1, 2), (2, 1)]))
  expect refusal(bought, [one, two]) is none
  expect refusal(bought, [two, one, one]) == :more_than_bought
  expect refusal(bought, [return_of("r", "01-09", [(1, 2), (1, 2)])]) == :more_than_bought
  expect refusal(bought, [return_of("r", "01-09", [(3, 1)])]) == :no_such_line
  expect refusal(bought, [return_of("r", "01-04", [(1, 1)])]) == :before_purchase
}

test "a line that has all been returned keeps its place" {
  items = return_of("r", "01-05", [(1, 3)]).items
  expect kept_after([line("deli 4 3"), line("dairy 1")], items)
    == [line("deli 4 0"), line("dairy 1")]
}
