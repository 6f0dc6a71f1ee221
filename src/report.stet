// What the command prints about an answer.
import ./convergents { Convergents }
import ./expansion { Interval }
import ./integer { Integer }

pub type Ending = exact | enough_terms | unsettled(Interval?)

pub fn plain_term(term: Integer, so_far: Convergents) -> Text { "{term} {so_far.latest}\n" }

pub fn plain_ending(ending: Ending) -> Text {
  match ending {
    :exact => "exact\n"
    :enough_terms => "more\n"
    :unsettled(some(interval)) => "between {interval.low} {interval.high}\n"
    :unsettled(none) => "unbounded\n"
  }
}
