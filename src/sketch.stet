// An operation's corners as floats, which take no longer to compare however long the corners are. A
// sketch only chooses what to read, or that there's more to read, so no term's truth depends on it.

// The fields are those of `Corners`.
pub data Sketch { neither: F64, left: F64, right: F64, both: F64 }

// `Fraction.to_float` is good to 8 digits.
const tolerance = 1e-7

fn Sketch.low(self) -> F64 { min(min(@neither, @left), min(@right, @both)) }

fn Sketch.high(self) -> F64 { max(max(@neither, @left), max(@right, @both)) }

// More than any corner is off by. It's infinite if one is too large for a float, and then nothing
// is sure.
fn Sketch.error(self) -> F64 { tolerance * (1.0 + max(-@low(), @high())) }

// A gap between two corners has the error of both.
fn Sketch.gap_error(self) -> F64 { 2.0 * @error() }

pub fn Sketch.surely_spans_a_whole_number(self) -> Bool {
  (@low() + @error()).floor() < (@high() - @error()).floor()
}

pub fn Sketch.is_surely_wider_than(self, width: F64) -> Bool {
  @high() - @low() > width + @gap_error()
}

// How much further apart the left input spreads the corners than the right one does.
pub fn Sketch.lean(self) -> F64 {
  by_left = max((@left - @neither).abs(), (@both - @right).abs())
  by_right = max((@right - @neither).abs(), (@both - @left).abs())
  by_left - by_right
}

// The lean is one gap less another, so it has the error of two.
pub fn Sketch.surely_leans(self) -> Bool { @lean().abs() > 2.0 * @gap_error() }
