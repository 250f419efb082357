part of visits

pub proof fn fewer_goods(
  program: Program,
  terms_from: Date?,
  bought: [Line],
  kept: [Line],
  coupon: Coupon?,
  bigger: Coupon?,
  before: Basket,
  after: Basket,
) {
  require is_among(kept, bought) and cents_off(coupon) <= cents_off(bigger)
  require is_basket_under(program, terms_from, bought, coupon, before)
    and is_basket_under(program, terms_from, kept, bigger, after)
  claim after.is_within(before)

  if terms_from is some(from) {
    basket.fewer_goods_never_count_for_more(
      program.terms[from],
      bought,
      kept,
      coupon,
      bigger,
      before,
      after,
    )
  }
}

pub proof fn none_is_negative(
  program: Program,
  history: History,
  taken_back: [Return],
  visits: [Visit],
) {
  require are_visits_of(program, history, taken_back, visits)
  claim every visit in visits { visit.is_within(visit) } by {
    spec kept = kept_lines(visit.receipt, history.receipts[visit.receipt].lines, taken_back)
    fewer_goods(
      program, visit.terms_from, kept, kept, visit.coupon, visit.coupon, visit.basket, visit.basket,
    )
  }
}
