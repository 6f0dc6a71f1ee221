// The answer as a decimal.
import ./bounds { Bounds }
import ./estimate { Estimate }
import ./fraction { Fraction }
import ./integer { Integer, power_of_ten }

pub type Places = Int where 0 <= it <= 10_000, "has to be from 0 to 10000"

// The number scaled / 10^places.
pub data Rounded { scaled: Integer, places: Places }

// A half rounds away from zero.
pub fn Rounded.of(value: Fraction, places: Places) -> Rounded {
  require value.denominator.is_positive()

  shifted = Fraction(value.numerator.times(power_of_ten(places)), value.denominator)
  scaled = if value.numerator.is_negative {
    shifted.negated().round().negated()
  } else {
    shifted.round()
  }

  Rounded { scaled, places }
}

// Reads on until every digit is certain. Returns none if the effort runs out first, as it must if
// irrational inputs put the answer exactly on a half.
pub fn round(edit answer: Estimate, places: Places, effort: u32) -> Rounded? {
  loop {
    known = answer.bounds()
    if known is some(bounds) and certain_rounding(bounds, places) is some(rounded) {
      return rounded
    }

    if not answer.can_narrow(effort) { return none }

    terms_before = answer.expansion.convergents.term_count
    answer.narrow(effort)
    if answer.expansion.convergents.term_count > terms_before {
      answer.renew_effort()
    } else if not answer.can_narrow(effort) and is_closing_in(known, answer.bounds(), places) {
      answer.repeat_round()
    }
  }
}

fn certain_rounding(answer: Bounds, places: Places) -> Rounded? {
  rounded = Rounded.of(answer.low, places)
  if rounded == Rounded.of(answer.high, places) { rounded } else { none }
}

// Whether a round gained a digit while there were places still to reach. That can happen only so
// often, and it lets an answer whose term is stuck have more places than one effort would give.
fn is_closing_in(before: Bounds?, after: Bounds?, places: Places) -> Bool {
  digits_after = digits_known(after else return false)
  digits_before = digits_known(before else return true)
  digits_before < F64(places) and digits_after >= digits_before + 1.0
}

// Roughly how many places the two ends agree to.
fn digits_known(answer: Bounds) -> F64 { -answer.log_width() / F64(10).ln() }

pub Rounded is Shown {
  fn text(self) -> Text {
    if @places == 0 { return @scaled.text() }

    sign = if @scaled.is_negative { "-" } else { "" }
    (whole, part) = @scaled.magnitude.divide(power_of_ten(@places).magnitude)
    "{sign}{whole}.{part.text().pad_start(@places, '0')}"
  }
}
