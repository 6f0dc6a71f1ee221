// Lemmas about "give or take 10^-n".
part of report

proof fn digits_bound_ratio(gap: Ratio, above: Int, below: Int) {
  require above >= 0, 0 <= gap.top < Int(10).power(above)
  require below >= 0, Int(10).power(below) <= gap.bottom
  claim gap.is_below(ratio(Int(10).power(above - below), Int(10).power(below - above)))

  if below >= above {
    power_of_sum(10, above, below - above)
  } else {
    power_of_sum(10, below, above - below)
  }
}

proof fn fewer_places_agree(first: Ratio, second: Ratio, places: Int, fewer: Int) {
  require first.bottom > 0, second.bottom > 0, first.agrees_with(second, places), fewer <= places
  claim first.agrees_with(second, fewer)

  power_grows_with_exponent(10, max(fewer, 0), max(places, 0))
  power_grows_with_exponent(10, max(-places, 0), max(-fewer, 0))
}

proof fn middle_agrees(center: Ratio, low: Ratio, high: Ratio, places: Int) {
  require center.bottom > 0, low.bottom > 0, high.bottom > 0
  require center.agrees_with(low, places), center.agrees_with(high, places)
  claim every middle: Ratio {
    if middle.is_between(low, high) { center.agrees_with(middle, places) }
  } by {
    margin = ratio(Int(10).power(-places), Int(10).power(places))
    bottom = center.bottom * margin.bottom
    floor = ratio(center.top * margin.bottom - margin.top * center.bottom, bottom)
    ceiling = ratio(center.top * margin.bottom + margin.top * center.bottom, bottom)
    prove floor.is_below(low) and high.is_below(ceiling)
    prove floor.is_below(middle) and middle.is_below(ceiling)
  }
}
