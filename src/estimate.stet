// What's known so far of a number, which is read further only when a decision needs more.
import ./expansion { Expansion, Interval }

// It's read in rounds, so that an easy decision doesn't spend the whole effort on a number that's
// stuck. `allowance` is how many terms the current decision's latest round could find.
pub type Estimate {
  pub readonly expansion: Expansion,
  pub readonly interval: Interval? = none,
  pub readonly divides_by_zero: Bool = false,
  allowance: Size = 0,
}
  claim if @interval is some(known) { @expansion.is_within(known) }

const first_allowance = 16
const allowance_growth = 4

// Starts from any terms that have been found already.
pub fn Estimate.new(take expansion: Expansion) -> Estimate {
  claim identical(result.expansion, old expansion)

  if expansion.convergents.term_count == 0 { return Estimate { expansion } }
  Estimate { interval: expansion.bracket(), expansion }
}

// Effort starts again for each decision.
pub fn Estimate.renew_effort(edit self) { @allowance = 0 }

// Allows one more round that's as long as the latest.
pub fn Estimate.repeat_round(edit self) { @allowance /= allowance_growth }

// The last round is the one that has the whole effort. A rational number takes none.
pub fn Estimate.can_narrow(self, effort: u32) -> Bool {
  if @divides_by_zero or @expansion.is_exact() { return false }
  @expansion.is_finite() or @allowance < effort
}

// Reads one more round, if there's one left.
pub fn Estimate.narrow(edit self, effort: u32) {
  claim identical(@expansion.question, old @expansion.question)

  if not @can_narrow(effort) { return }

  @allowance = max(@allowance * allowance_growth, first_allowance)
  terms_before = @expansion.convergents.term_count
  @expansion.read_ahead(@allowance, u32(min(@allowance, effort))) catch stop {
    @divides_by_zero = stop is :division_by_zero

    // This is narrower than a bracket, but its ends can be far longer, and slow to work with.
    if @expansion.convergents.term_count == terms_before or @allowance >= effort {
      @interval = @expansion.interval()
      return
    }
  }

  @interval = @expansion.bracket()
}
