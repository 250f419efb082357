import ./samples { code, line, plain_terms }

test "a receipt is rounded down once" {
  basket = Basket.of(plain_terms(), [line("bakery 0.60"), line("dairy 0.70 3")])
  expect basket.spend == 2.70 and basket.base_points == 2
}

test "a department's rate replaces the usual one" {
  terms = Terms {
    ..plain_terms(),
    department_rates: Map.of_pairs([(code("deli"), 2.5), (code("fuel"), 0)]),
  }

  basket = Basket.of(terms, [line("deli 10"), line("fuel 50"), line("dairy 3")])
  expect basket.spend == 63 and basket.base_points == 28
}

test "excluded and free goods count for nothing, whatever their rate" {
  terms = Terms {
    ..plain_terms(),
    department_rates: Map.of_pairs([(code("tobacco"), 5)]),
    excluded_skus: Set.of([code("gifts-item")]),
  }

  expect Basket.of(terms, [line("Tobacco 12"), line("gifts 50"), line("deli 0")]) == Basket {}
}

test "a coupon's shares are exact, and each line earns its own rate on what's left" {
  terms = Terms { ..plain_terms(), department_rates: Map.of_pairs([(code("deli"), 4)]) }
  uneven = Basket.of(terms, [line("bakery 30"), line("deli 10")], coupon: 10)
  expect uneven.spend == 30 and uneven.base_points == 52

  thirds = Basket.of(terms, [line("bakery 10"), line("dairy 10"), line("deli 10")], coupon: 10)
  expect thirds.spend == 20 and thirds.base_points == 40
}

test "goods whose rate is 0 take a share of a coupon, and excluded goods don't" {
  terms = Terms { ..plain_terms(), department_rates: Map.of_pairs([(code("fuel"), 0)]) }
  expect Basket.of(terms, [line("bakery 22"), line("fuel 88")], coupon: 5).base_points == 21

  smoky = Basket.of(terms, [line("bakery 22"), line("tobacco 88")], coupon: 5)
  expect smoky.spend == 17 and smoky.base_points == 17
}

test "goods that a coupon pays for count for nothing" {
  basket = Basket.of(plain_terms(), [line("bakery 3"), line("deli 3")], coupon: each(6, 7, 100_000))
  expect basket == Basket { before_coupon: 6 }
}

test "the dearest receipt is exact at the highest rate" {
  (terms, lines) =
    (Terms { ..plain_terms(), rate: 100 }, List.filled(500, line("deli 100000 1000")))
  expect Basket.of(terms, lines).base_points == 5_000_000_000_000
  expect Basket.of(terms, lines, coupon: 0.01).base_points == 4_999_999_999_999
}
