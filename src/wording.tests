import ./samples { line, return_of }

test "a return's summary has what was paid for the units of each line that went back" {
  returned = return_of("r1", "01-06", [(2, 3), (1, 1)])
  expect goods_returned(returned, [line("deli 4 2"), line("fish 1.25 5")])
    == "Returned from receipt r1: 3 of line 2 (fish-item, 3.75), 1 of line 1 (deli-item, 4.00)."
}
