// A common factor changes nothing that the claims care about, and arithmetic keeps ratios in order.
part of ratio

pub proof fn scaling_keeps_same(x: Ratio, factor: Int) {
  require factor != 0
  claim x.is_same(x.scaled(factor)), x.scaled(factor).is_same(x)
}

// Two ratios that are the same become equal when each is scaled by the other's `factor`.
pub spec fn Ratio.factor(self) -> Int {
  claim result != 0

  if @bottom != 0 { @bottom } else if @top != 0 { @top } else { 1 }
}

pub proof fn same_has_factors(x: Ratio, y: Ratio) {
  require x.is_same(y)
  claim x.scaled(y.factor()) == y.scaled(x.factor())
}

pub proof fn factors_make_same(x: Ratio, y: Ratio, x_factor: Int, y_factor: Int) {
  require x_factor != 0, y_factor != 0, x.scaled(x_factor) == y.scaled(y_factor)
  claim x.is_same(y)

  prove x_factor * (x.top * y.bottom - y.top * x.bottom) == 0
}

pub proof fn same_is_transitive(x: Ratio, y: Ratio, z: Ratio) {
  require x.is_same(y), y.is_same(z)

  about x.is_same(y), y.is_same(z)
  claim x.is_same(z)
}

pub proof fn same_keeps_tail(x: Ratio, y: Ratio) {
  require x.is_same(y)
  claim (x.bottom == 0) == (y.bottom == 0)
  claim x.is_tail(true) == y.is_tail(true), x.is_tail(false) == y.is_tail(false)
}

// The mix of two ratios that x's two parts call for.
pub spec fn Ratio.weigh(self, for_top: Ratio, for_bottom: Ratio) -> Ratio {
  ratio(
    for_top.top * @top + for_bottom.top * @bottom,
    for_top.bottom * @top + for_bottom.bottom * @bottom,
  )
}

pub proof fn weighing_keeps_same(x: Ratio, y: Ratio, for_top: Ratio, for_bottom: Ratio) {
  require x.is_same(y)
  claim x.weigh(for_top, for_bottom).is_same(y.weigh(for_top, for_bottom))

  same_has_factors(x, y)
  factors_make_same(
    x.weigh(for_top, for_bottom),
    y.weigh(for_top, for_bottom),
    y.factor(),
    x.factor(),
  )
}

pub proof fn order_is_transitive(x: Ratio, y: Ratio, z: Ratio) {
  require x.bottom > 0, y.bottom > 0, z.bottom > 0
  claim if x.is_at_most(y) and y.is_at_most(z) { x.is_at_most(z) }
}

pub proof fn minus_keeps_order(x: Ratio, y: Ratio, amount: Ratio) {
  require x.is_at_most(y)
  claim x.minus(amount).is_at_most(y.minus(amount))
}

pub proof fn times_keeps_order(x: Ratio, y: Ratio, factor: Ratio) {
  require x.is_at_most(y), factor.top >= 0, factor.bottom > 0
  claim x.times(factor).is_at_most(y.times(factor))
}

pub proof fn over_keeps_order(x: Ratio, y: Ratio, large: Ratio, small: Ratio) {
  require x.is_at_most(y), small.is_at_most(large)
  require x.top > 0, y.bottom > 0, small.top > 0, large.bottom > 0
  claim x.over(large).is_at_most(y.over(small))
}
