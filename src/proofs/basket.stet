part of basket

proof fn a_smaller_fraction_rounds_no_higher(
  top: Int,
  bottom: Int,
  other_top: Int,
  other_bottom: Int,
) {
  require top >= 0 and other_top >= 0 and bottom > 0 and other_bottom > 0
  require top * other_bottom <= other_top * bottom
  claim 0 <= top / bottom <= other_top / other_bottom

  spec whole = top / bottom
  prove whole * bottom <= top
}

// Fewer goods earn less to begin with, and a coupon takes a larger fraction of them.
proof fn less_is_left(
  parts: Int,
  cents: Int,
  off: Int,
  more_parts: Int,
  more_cents: Int,
  less_off: Int,
) {
  require 0 <= parts <= more_parts and cents <= more_cents and 0 <= less_off <= off
  claim 0 <= points_left(parts, cents, off) <= points_left(more_parts, more_cents, less_off)

  if off < cents {
    spec left = cents - off
    spec more_left = more_cents - less_off

    // That is, left / cents is no more than more_left / more_cents.
    prove left * more_cents <= more_left * cents
    a_smaller_fraction_rounds_no_higher(
      parts * left,
      cents * 10_000,
      more_parts * more_left,
      more_cents * 10_000,
    )
  }
}
