// The answer as a decimal.
import ./bounds { Bounds }
import ./estimate { Estimate, Round }
import ./expansion { Expansion, Interval }
import ./fraction { Fraction }
import ./guess { Guess }
import ./integer { Integer, power_of_ten }
import ./ratio { Ratio, ratio }

pub type Places = Int where 0 <= it <= 10_000, "has to be from 0 to 10000"

// The number scaled / 10^places.
pub data Rounded { scaled: Integer, places: Places }

// Whether x is within half of the last place. If it's exactly a half, x is the nearer to zero.
pub spec fn Rounded.is_rounding_of(self, x: Ratio) -> Bool {
  (count, scale) = (@scaled.value(), Int(10).power(@places))
  (least, most) = (ratio(2 * count - 1, 2 * scale), ratio(2 * count + 1, 2 * scale))
  x.bottom > 0
    and (if count > 0 { least.is_at_most(x) } else { least.is_below(x) })
    and (if count < 0 { x.is_at_most(most) } else { x.is_below(most) })
}

pub spec fn Rounded.is_true_of(self, answer: Expansion) -> Bool {
  every guess: Guess {
    if answer.admits(guess) { @is_rounding_of(answer.answer(guess)) }
  }
}

pub spec fn Rounded.written(self) -> [u8] {
  (count, scale) = (@scaled.value(), Int(10).power(@places))
  if @places == 0 { return signed_decimal(count) }
  size = max(count, -count)
  digits = decimal(size / scale) + "." + zero_padded(size % scale, @places)
  if count < 0 { "-".bytes + digits } else { digits }
}

// No other decimal with as many places is nearer to the number.
pub proof fn rounding_is_nearest(rounded: Rounded, x: Ratio, other: Int) {
  require rounded.is_rounding_of(x)

  spec scale = Int(10).power(rounded.places)
  claim x.distance_to(ratio(rounded.scaled.value(), scale))
    .is_at_most(x.distance_to(ratio(other, scale)))
}

// A half rounds away from zero.
pub fn Rounded.of(value: Fraction, places: Places) -> Rounded {
  require value.denominator.is_positive()
  claim result.places == places, result.is_rounding_of(value.value())

  shifted = Fraction(value.numerator.times(power_of_ten(places)), value.denominator)
  scaled = if value.numerator.is_negative {
    shifted.negated().round().negated()
  } else {
    shifted.round()
  }

  Rounded { scaled, places }
}

// Reads on until every digit is certain. Returns none if the effort runs out first, as it must if
// irrational inputs put the answer exactly on a half.
pub fn round(edit answer: Estimate, places: Places, effort: u32) -> Rounded? {
  claim identical(answer.expansion.question, old answer.expansion.question)
  claim if result is some(found) {
    found.places == places and found.is_true_of(answer.expansion)
  }

  var due = Round.first(effort)
  loop {
    known = copy answer.interval
    if known is some(interval) and certain_rounding(interval.bounds, places) is some(rounded) {
      return rounded
    }

    if not answer.can_narrow(due) { return none }

    found_term = answer.narrow(due)
    due = if found_term {
      Round.first(effort)
    } else if may_repeat(due, effort) and is_closing_in(known, answer.interval, places) {
      due
    } else {
      due.next()
    }
  }
}

const least_effort_to_repeat = 5

// A round is repeated only in place of giving up.
fn may_repeat(latest: Round, effort: u32) -> Bool {
  latest.has_whole_effort() and effort >= least_effort_to_repeat
}

fn certain_rounding(answer: Bounds, places: Places) -> Rounded? {
  claim if result is some(found) { found.places == places }
  claim every x: Ratio {
    if result is some(found) and answer.hold(x) { found.is_rounding_of(x) }
  }

  rounded = Rounded.of(answer.low, places)
  if rounded == Rounded.of(answer.high, places) { rounded } else { none }
}

// Whether a round gained a digit while there were places still to reach. That can happen only so
// often, and it lets an answer whose term is stuck have more places than one effort would give.
fn is_closing_in(before: Interval?, after: Interval?, places: Places) -> Bool {
  digits_after = digits_known(after else return false)
  digits_before = digits_known(before else return true)
  digits_before < F64(places) and digits_after >= digits_before + 1.0
}

// Roughly how many places the two ends agree to.
fn digits_known(answer: Interval) -> F64 { -answer.bounds.log_width() / F64(10).ln() }

pub Rounded is Shown {
  fn text(self) -> Text {
    claim result == @written()

    if @places == 0 { return @scaled.text() }

    sign = if @scaled.is_negative { "-" } else { "" }
    (whole, part) = @scaled.magnitude.divide(power_of_ten(@places).magnitude)
    proof division_is_unique(
      @scaled.magnitude.value(),
      Int(10).power(@places),
      whole.value(),
      part.value(),
    )
    digits = part.text()
    zeros = "0".repeat(@places - digits.size)
    "{sign}{whole}.{zeros}{digits}"
  }
}

proof fn division_is_unique(n: Int, divisor: Int, quotient: Int, remainder: Int) {
  require quotient >= 0, 0 <= remainder < divisor, quotient * divisor + remainder == n
  claim quotient == n / divisor, remainder == n % divisor
}
