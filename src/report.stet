// What the command prints about an answer.
part proofs/report

import ./bounds { Bounds }
import ./convergents { Convergents }
import ./estimate { Estimate }
import ./expansion { Expansion, Interval }
import ./fraction { Fraction }
import ./integer { Integer }
import ./judge { Doubt, Judge }
import ./ratio { Ratio, ratio }
import ./rounding { Rounded }
import ./units { Unit }

pub type Style = plain | pedantic(Question)

// The expressions, as the user wrote them.
pub data Question { distance: Text, unit: Text, margin: Text? = none }

pub type Ending = exact | enough_terms | verdict(Fraction) | gave_up(Culprit, Interval?)

// What the effort ran out on.
pub type Culprit = term | judgment(Doubt)

pub spec fn Ending.is_true_of(self, answer: Expansion) -> Bool {
  match self {
    :exact => answer.is_exact()
    :enough_terms => not answer.is_exact() and answer.convergents.term_count > 0
    :gave_up(:term, interval) => not answer.is_exact()
      and not answer.is_finite()
      and if interval is some(found) { answer.is_within(found) }
    :verdict(_) | :gave_up(:judgment(_), _) => true  // See `is_upheld_by`.
  }
}

// The judge has read more of the answer than the terms needed, so it answers for its own endings.
pub spec fn Ending.is_upheld_by(self, judge: Judge?) -> Bool {
  match self {
    :verdict(simplest) => judge is some(asked) and asked.has_verdict(simplest)
    :gave_up(:judgment(_), interval) => judge is some(asked)
      and if interval is some(found) { asked.answer.expansion.is_within(found) }
    :exact | :enough_terms | :gave_up(:term, _) => true
  }
}

pub fn Style.opening(self) -> Text {
  match self {
    :plain => ""
    :pedantic(question) => "How many {question.unit_name()} is {question.distance}?\n\n"
  }
}

pub fn Style.term_line(self, term: Integer, so_far: Expansion) -> Text {
  proved require so_far.convergents.term_count > 0 and so_far.has_reached(term)
  claim if self is :plain {
    result
      == signed_decimal(term.value()) + " " + so_far.convergents.latest.value().written() + "\n"
  }

  match self {
    :plain => "{term} {so_far.convergents.latest}\n"
    :pedantic(_) => pedantic_line(term, so_far)
  }
}

pub fn Style.closing(self, ending: Ending, so_far: Expansion) -> Text {
  proved require ending.is_true_of(so_far)
  claim if self is :plain {
    match ending {
      :exact => result == "exact\n"
      :enough_terms => result == "more\n"
      :verdict(simplest) => result == "within ".bytes + simplest.value().written() + "\n"
      :gave_up(_, some(Interval { bounds, .. })) => result
        == "between ".bytes
          + bounds.low.value().written()
          + " "
          + bounds.high.value().written()
          + "\n"
      :gave_up(_, none) => result == "unbounded\n"
    }
  }

  found = so_far.convergents
  match self {
    :plain => plain_closing(ending)
    :pedantic(question) => {
      gap = if found.term_count > 0 { "\n" } else { "" }
      "{gap}{question.closing(ending, found).join("\n")}\n"
    }
  }
}

fn plain_closing(ending: Ending) -> Text {
  match ending {
    :exact => "exact\n"
    :enough_terms => "more\n"
    :verdict(simplest) => "within {simplest}\n"
    :gave_up(_, interval) => plain_interval(interval)
  }
}

fn plain_interval(interval: Interval?) -> Text {
  if interval?.bounds is some(known) { "between {known.low} {known.high}\n" } else { "unbounded\n" }
}

pub fn Style.decimal_line(self, rounded: Rounded, answer: ProofOnly<Expansion>) -> Text {
  proved require rounded.is_true_of(answer)
  claim if self is :plain { result == "decimal ".bytes + rounded.written() + "\n" }

  match self {
    :plain => "decimal {rounded}\n"
    :pedantic(question) =>
      "Rounded, if you insist, the true answer is {question.with_unit(rounded.text())}.\n"
  }
}

// Takes the place of a decimal that the effort ran out on.
pub fn Style.unrounded(self, answer: Estimate) -> Text {
  claim if self is :plain and answer.interval is some(known) {
    answer.expansion.is_within(known)
      and result
        == "between ".bytes
          + known.bounds.low.value().written()
          + " "
          + known.bounds.high.value().written()
          + "\n"
  }

  match self {
    :plain => plain_interval(answer.interval)
    :pedantic(question) => "{question.give_up("The decimal", answer.interval).join("\n")}\n"
  }
}

const first_remarks: List<Text> = [
  "Roughly speaking,",
  "Well,",
  "Well, actually,",
  "To be fair,",
  "Strictly speaking,",
  "If we're being honest,",
  "I hate to quibble, but",
  "For insurance purposes,",
  "Per my last fraction,",
  "Please sit back down:",
  "The door is locked:",
  "As the zoo's lawyers know,",
]

const later_remarks: List<Text> = ["Furthermore,", "And yet,", "Moreover,", "That said,", "Also,"]

fn remark(index: Size) -> Text {
  first_remarks.get(index) else later_remarks[(index - first_remarks.size) % later_remarks.size]
}

fn pedantic_line(term: Integer, so_far: Expansion) -> Text {
  found = so_far.convergents
  side = if so_far.is_exact() {
    "exactly"
  } else if found.is_too_low() {
    "more than"
  } else {
    "less than"
  }

  number = "{found.term_count}.".pad_start(4)
  bracketed = "[{term}]".pad_end(8)
  "{number} {bracketed} {remark(found.term_count - 1).pad_start(26)} {side} {mixed(found.latest)}\n"
}

fn Question.closing(self, ending: Ending, found: Convergents) -> List<Text> {
  match ending {
    :exact => ["It is exactly {@amount(found.latest)}. I have, regrettably, nothing to add."]
    :enough_terms => ["Call it {@amount(found.latest)}, if you must. I could go on (--terms)."]
    :verdict(simplest) => [
      "Call it {@amount(simplest)}. That's within {@judged_margin()}, and nothing simpler is.",
    ]
    :gave_up(culprit, interval) => @give_up(@name_culprit(culprit, found), interval)
  }
}

fn Question.name_culprit(self, culprit: Culprit, found: Convergents) -> Text {
  match culprit {
    :term => "Term {found.term_count + 1}"
    :judgment(:margin) => "Whether the margin is more than zero"
    :judgment(:fraction) => "Whether the last fraction is within {@judged_margin()}"
    :judgment(:verdict) => "The simplest fraction within {@judged_margin()}"
  }
}

fn Question.judged_margin(self) -> Str {
  @margin else panic("only a question with a margin is judged")
}

fn Question.give_up(self, culprit: Str, interval: Interval?) -> List<Text> {
  proved = if interval is some(known) {
    @describe(known)
  } else {
    "I can prove no bounds. Either you are dividing by zero, or I need more."
  }

  ["{culprit} refuses to settle, and I have run out of --effort.", proved]
}

// An interval around a suspect can have ends with hundreds of digits, so it's rounded outward.
fn Question.describe(self, interval: Interval) -> Text {
  Bounds { low, high } = interval.bounds
  if low == high { return "I can prove that it's exactly {@amount(low)}." }

  suspect =
    interval.suspect else return "I can prove that it's between {mixed(low)} and {@amount(high)}."

  places = certain_places(suspect, low, high)
  "I can prove that it's {@amount(suspect)}, give or take 10^{-places}. I won't speculate further."
}

// Returns an n such that everything from `low` to `high` is the suspect, give or take 10^-n.
fn certain_places(suspect: Fraction, low: Fraction, high: Fraction) -> Int {
  require suspect.denominator.is_positive()
  require low.denominator.is_positive(), high.denominator.is_positive()
  claim every answer: Ratio {
    if answer.is_between(low.value(), high.value()) { suspect.value().agrees_with(answer, result) }
  }

  (low_places, high_places) = (places_apart(suspect, low), places_apart(suspect, high))
  places = min(low_places, high_places)
  proof {  // Both ends agree to the smaller number of places, and so does all that's between them.
    fewer_places_agree(suspect.value(), low.value(), low_places, places)
    fewer_places_agree(suspect.value(), high.value(), high_places, places)
    middle_agrees(suspect.value(), low.value(), high.value(), places)
  }

  places
}

fn places_apart(first: Fraction, second: Fraction) -> Int {
  require first.denominator.is_positive(), second.denominator.is_positive()
  claim first.value().agrees_with(second.value(), result)

  gap = first.combine(:subtract, second)
  (above, below) = (gap.numerator.digit_count(), gap.denominator.digit_count())
  proof digits_bound_ratio(first.value().distance_to(second.value()), above, below - 1)
  below - 1 - above
}

fn Question.unit_name(self) -> Text {
  if units.find(@unit) is some(unit) { unit.plural } else { "times ({@unit})" }
}

fn Question.amount(self, count: Fraction) -> Text { @with_unit(mixed(count)) }

fn Question.with_unit(self, number: Str) -> Text {
  if number == "1" and units.find(@unit) is some(unit) { return "1 {unit.singular}" }
  "{number} {@unit_name()}"
}

// Writes 7/2 as "3 1/2", and -7/2 as "-3 1/2".
fn mixed(value: Fraction) -> Text {
  require value.denominator.is_positive()

  sign = if value.numerator.is_negative { "-" } else { "" }
  (whole, left) = value.numerator.magnitude.divide(value.denominator.magnitude)
  if left.is_zero() { return "{sign}{whole}" }
  if whole.is_zero() { "{value}" } else { "{sign}{whole} {left}/{value.denominator}" }
}

pub fn catalogue() -> Text {
  var text = ""
  for unit in Unit.all {
    name = if unit.symbol.is_empty() {
      "{unit.singular}"
    } else {
      "{unit.singular} ({unit.symbol})"
    }

    text.add("{name.pad_end(19)}{unit.definition.pad_end(28)}{unit.remark}".trim_end())
    text.push('\n')
  }

  text
}
