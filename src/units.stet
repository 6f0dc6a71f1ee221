// The catalogue. Each definition is an expression in terms of the units above it.

pub table Unit | singular: Str | plural: Str | definition: Str | remark: Str = ""
    | symbol: Str = "" {
  meter             | "meter"             | "meters"             | "1 m"                       | _ | "m"
  millimeter        | "millimeter"        | "millimeters"        | "0.001 m"                   | _ | "mm"
  centimeter        | "centimeter"        | "centimeters"        | "0.01 m"                    | _ | "cm"
  kilometer         | "kilometer"         | "kilometers"         | "1000 m"                    | _ | "km"
  inch              | "inch"              | "inches"             | "2.54 cm"                   | _ | "in"
  foot              | "foot"              | "feet"               | "12 in"                     | _ | "ft"
  yard              | "yard"              | "yards"              | "3 ft"                      | _ | "yd"
  mile              | "mile"              | "miles"              | "1760 yd"                   | _ | "mi"
  beard_second      | "beard second"      | "beard seconds"      | "0.000005 mm"               | "what a beard grows while you read this"
  banana            | "banana"            | "bananas"            | "7 in"                      | "for scale"
  light_nanosecond  | "light nanosecond"  | "light nanoseconds"  | "0.299792458 m"             | "in a vacuum, with no traffic"
  corgi             | "corgi"             | "corgis"             | "62 cm"                     | "from nose to where the tail would be"
  smoot             | "smoot"             | "smoots"             | "5 ft + 7 in"               | "one Oliver Smoot, lying on a bridge"
  giraffe           | "giraffe"           | "giraffes"           | "5.5 m"                     | "laid end to end, with their consent"
  blue_whale        | "blue whale"        | "blue whales"        | "29.9 m"                    | "not permitted in the bus lane"
  marathon          | "marathon"          | "marathons"          | "42.195 km"                 | "your colleague has run one"
  toast_diagonal    | "toast diagonal"    | "toast diagonals"    | "sqrt(2) * 11 cm"           | "the only correct way to cut it"
  golden_banana     | "golden banana"     | "golden bananas"     | "(1 + sqrt(5)) / 2 bananas" | "the most irrational fruit"
  bathtub_diagonal  | "bathtub diagonal"  | "bathtub diagonals"  | "diagonal(170 cm, 70 cm)"   | "and your knees are still cold"
  elevator_diagonal | "elevator diagonal" | "elevator diagonals" | "diagonal(1.1, 1.4, 2.2) m" | "the sofa will not fit"
  pizza_crust       | "pizza crust"       | "pizza crusts"       | "pi * 12 in"                | "unrolled, and transcendental"
}

// Takes any of a unit's names, in any case, with spaces, hyphens or underscores between its words.
pub fn find(name: Str) -> Unit? {
  wanted = name.lower_ascii().replace("-", " ").replace("_", " ").replace("metre", "meter")
  if wanted.is_empty() { return none }
  Unit.all.first_where(
    unit => wanted == unit.singular or wanted == unit.plural or wanted == unit.symbol
  )
}

expect find("Bathtub-Diagonals") == :bathtub_diagonal
expect find("kilometres") == :kilometer
expect find("") is none

test "no two units share a name" {
  unit = each(Unit.all)
  expect find(unit.singular) == unit and find(unit.plural) == unit
  expect unit.symbol.is_empty() or find(unit.symbol) == unit
}

test "a plural is its own unit's name with an s" {
  unit = each(Unit.all)
  expect unit is :inch | :foot or unit.plural == "{unit.singular}s"
}
