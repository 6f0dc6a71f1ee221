import ./fraction { over }

test "a fraction is written as a mixed number" {
  written = [7, -7, 1, -1, 4, -4, 0].map(halves => mixed(over(halves, 2)))
  expect written.join(", ") == "3 1/2, -3 1/2, 1/2, -1/2, 2, -2, 0"
}

test "a gap is rounded up to a power of ten, by no more than a hundredfold" (gap: i16, extra: u32) {
  size = Int(gap).abs()
  under = 10 * size + extra + 10
  scale = 10.pow(places_apart(over(0, 1), over(gap, under)))
  expect size * scale < under
  expect size == 0 or 100 * size * scale > under
}

test "give or take covers the further end of the interval" {
  (below, above) = (each(2, 5, 8), each(2, 5, 8))
  bounds = Bounds {
    low: over(3 * 10.pow(below) - 2, 10.pow(below)),
    high: over(3 * 10.pow(above) + 2, 10.pow(above)),
  }

  interval = Interval { bounds, suspect: over(3, 1) }
  places = if below < above { below - 1 } else { above - 1 }
  expect Question { distance: "", unit: "m" }.describe(interval)
    == "I can prove that it's 3 meters, give or take 10^-{places}. I won't speculate further."
}

test "an interval with no suspect is given by its ends, lowest first" {
  interval = Interval { bounds: Bounds { low: over(-7, 2), high: over(1, 3) }, suspect: none }
  expect Question { distance: "", unit: "m" }.describe(interval)
    == "I can prove that it's between -3 1/2 and 1/3 meters."
}
