// What's known so far of a number, which is read further only when a decision needs more.
import ./expansion { Expansion, Interval }

pub type Estimate {
  pub readonly expansion: Expansion,
  pub readonly interval: Interval? = none,
  pub readonly divides_by_zero: Bool = false,
}
  claim if @interval is some(known) { @expansion.is_within(known) }

// How far one call of `narrow` may read. A decision's rounds start short and grow, so that an easy
// one doesn't spend the whole effort on a number that's stuck.
pub type Round {
  max_terms: Size,
  max_reads: u32,  // from each root or pi, for all of the round's terms together
  effort: u32,     // the most that `max_reads` grows to, or 0 once an earlier round has had it all
}

const first_round_size = 16
const round_growth = 4

pub fn Round.first(effort: u32) -> Round { Round.of_size(first_round_size, effort) }

fn Round.of_size(size: Size, effort: u32) -> Round {
  Round { max_terms: size, max_reads: u32(min(size, effort)), effort }
}

pub fn Round.has_whole_effort(self) -> Bool { @max_reads == @effort }

// Once a round has had the whole effort, the later ones get no reads.
pub fn Round.next(self) -> Round {
  Round.of_size(@max_terms * round_growth, if @has_whole_effort() { 0 } else { @effort })
}

// Starts from any terms that have been found already.
pub fn Estimate.new(take expansion: Expansion) -> Estimate {
  claim identical(result.expansion, old expansion)

  if expansion.convergents.term_count == 0 { return Estimate { expansion } }
  Estimate { interval: expansion.bracket(), expansion }
}

// A rational number takes no reads.
pub fn Estimate.can_narrow(self, round: Round) -> Bool {
  if @divides_by_zero or @expansion.is_exact() { return false }
  @expansion.is_finite() or round.max_reads > 0
}

// Reads for one round, and returns whether that found a term.
pub fn Estimate.narrow(edit self, round: Round) -> Bool {
  require @can_narrow(round)
  claim identical(@expansion.question, old @expansion.question)

  terms_before = @expansion.convergents.term_count
  var was_stopped = false
  @expansion.read_ahead(round.max_terms, round.max_reads) catch stop {
    was_stopped = true
    @divides_by_zero = stop is :division_by_zero
  }

  found_term = @expansion.convergents.term_count > terms_before

  // The corners' interval is narrower than a bracket, but its ends can be far longer, and slow to
  // work with. So it's kept for when no more terms can be expected.
  is_stuck = was_stopped and (not found_term or round.has_whole_effort())
  @interval = if is_stuck { @expansion.interval() } else { @expansion.bracket() }
  found_term
}
