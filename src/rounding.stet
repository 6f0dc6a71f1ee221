// The answer as a decimal.
import ./fraction { Fraction }
import ./integer { Integer, power_of_ten }

pub type Places = Int where 0 <= it <= 10_000, "has to be from 0 to 10000"

// The number scaled / 10^places.
pub data Rounded { scaled: Integer, places: Places }

// A half rounds away from zero.
pub fn Rounded.of(value: Fraction, places: Places) -> Rounded {
  require value.denominator.is_positive()

  shifted = Fraction(value.numerator.times(power_of_ten(places)), value.denominator)
  scaled = if value.numerator.is_negative {
    shifted.negated().round().negated()
  } else {
    shifted.round()
  }

  Rounded { scaled, places }
}

pub Rounded is Shown {
  fn text(self) -> Text {
    if @places == 0 { return @scaled.text() }

    sign = if @scaled.is_negative { "-" } else { "" }
    (whole, part) = @scaled.magnitude.divide(power_of_ten(@places).magnitude)
    "{sign}{whole}.{part.text().pad_start(@places, '0')}"
  }
}
