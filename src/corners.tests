// A sketch may save work, but mustn't change a decision.

type Step = Int where -3 <= it <= 3

// Floats lose the first of these beside 1, and can't hold the last.
table Exponent | value: Size {
  lost         | 20
  nought       | 0
  tenth        | 1
  millionth    | 6
  blurred      | 9
  beyond       | 400
}

// Corners that are a few small steps from a whole number. Each has a factor that isn't canceled.
data Crowd { whole: Step, size: Exponent, closeness: Exponent, steps: [(Step, u32); 4] }

fn Crowd.corners(self) -> Corners {
  center = Fraction.whole(Integer(@whole).times(integer.power_of_ten(@size.value)))
  parts = integer.power_of_ten(@closeness.value).times(Integer(2))
  found = @steps.map(((step, factor)) => {
    common = Integer(factor).plus(one)
    center.combine(:add, Fraction(Integer(step).times(common), parts.times(common)))
  })

  Corners { neither: found[0], left: found[1], right: found[2], both: found[3] }
}

test "a term or a nearby whole number is found whenever the corners show one" (crowd: Crowd) {
  known = crowd.corners()
  all = [known.neither, known.left, known.right, known.both]
  (floor, nearest) = (known.both.floor(), known.both.round())
  expect (known.certain_term() == floor) == all.all(corner => corner.floor() == floor)
  expect (known.nearby_whole() == nearest)
    == all.all(corner => Piece.around(nearest).contains(corner))
}

test "the vaguer side is found however the corners crowd" (crowd: Crowd) {
  [(neither, _), (left, _), (right, _), (both, _)] = crowd.steps
  by_left = max((left - neither).abs(), (both - right).abs())
  by_right = max((right - neither).abs(), (both - left).abs())
  if by_left > by_right { expect crowd.corners().vaguer_side() == :left }
  if by_left < by_right { expect crowd.corners().vaguer_side() == :right }
}

test "a corner that's too near zero for a float is still below it" {
  (half, speck) =
    (Fraction(Integer(-1), Integer(2)), Fraction(Integer(-1), integer.power_of_ten(400)))
  expect Corners { neither: half, left: speck, right: half, both: speck }.certain_term()
    == Integer(-1)
}
