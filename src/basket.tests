import ./samples { code, line, plain_terms }

test "a receipt is rounded down once" {
  basket = Basket.of(plain_terms(), [line("bakery 0.60"), line("dairy 0.70 3")])
  expect basket.spend == 2.70 and basket.base_points == 2
}

test "a department's rate replaces the usual one" {
  terms = Terms {
    ..plain_terms(),
    department_rates: Map.of_pairs([(code("deli"), 2.5), (code("fuel"), 0)]),
  }

  basket = Basket.of(terms, [line("deli 10"), line("fuel 50"), line("dairy 3")])
  expect basket.spend == 63 and basket.base_points == 28
}

test "excluded and free goods count for nothing, whatever their rate" {
  terms = Terms {
    ..plain_terms(),
    department_rates: Map.of_pairs([(code("tobacco"), 5)]),
    excluded_skus: Set.of([code("gifts-item")]),
  }

  expect Basket.of(terms, [line("Tobacco 12"), line("gifts 50"), line("deli 0")]) == Basket {}
}
