// Why the bounds' ends are enough to choose a verdict by.
part of judge

proof fn range_has_all_that_meet(answer: Bounds, reach: Bounds, low: Ratio, high: Ratio) {
  spec most = reach.high.value()

  require low == answer.low.value().minus(most)
  require high == answer.high.value().minus(ratio(-most.top, most.bottom))

  claim every target: Target, x: Ratio {
    if target.is_in(answer, reach) and target.is_met_by(x) { x.is_between(low, high) }
  } by {  // x is within the greatest reach of the answer, which is between its own bounds.
    back = ratio(-most.top, most.bottom)
    order_is_transitive(target.answer.distance_to(x), target.reach, most)
    near_is_in_range(target.answer, most, x)
    minus_keeps_order(answer.low.value(), target.answer, most)
    minus_keeps_order(target.answer, answer.high.value(), back)
    order_is_transitive(low, target.answer.minus(most), x)
    order_is_transitive(x, target.answer.minus(back), high)
  }
}

proof fn near_is_in_range(answer: Ratio, reach: Ratio, x: Ratio) {
  require answer.distance_to(x).is_at_most(reach), reach.bottom > 0
  claim answer.minus(reach).is_at_most(x)
  claim x.is_at_most(answer.minus(ratio(-reach.top, reach.bottom)))
}

proof fn ends_fix_rounding(answer: Bounds, whole: Int) {
  require ratio(2 * whole - 1, 2).is_below(answer.low.value())
  require answer.high.value().is_at_most(ratio(2 * whole + 1, 2))

  claim every x: Ratio {
    if answer.hold(x) { rounds_to(x, whole) }
  }
}
