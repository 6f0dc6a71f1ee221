// Random expressions, each as a user would type it and with the model's value for it.
import ./fraction { Operator }
import ./model { Number }
import ./units { Unit }

type Places = Int where 0 <= it <= 3

// The number digits / 10^places.
pub data Numeral { digits: u16, places: Places }

pub type Amount =
  | number(Numeral)
  | pi
  | root(Numeral)
  | root_of(Numeral, Operator, Numeral)
  | diagonal(Numeral, List<Numeral>)
  | unit(Unit)
  | measure(Amount, Unit)
  | negated(Amount)
  | combined(Amount, Operator, Amount)
  | chain(Amount, Operator, Amount, Operator, Amount)

type Rank = sum | product | factor

// It has no value if it takes the root of a negative number, or may divide by zero.
pub data Typed { text: Text, rank: Rank, value: Number? }

fn factor(text: Str, take value: Number?) -> Typed { Typed { text, rank: :factor, value } }

// Has only the parentheses that it needs, so that the parser has to get the order right.
fn Typed.as_operand(self, least: Rank) -> Text {
  if Int(@rank) < Int(least) { "({@text})" } else { @text }
}

pub fn Numeral.typed(self) -> Typed {
  scale = 10.pow(@places)
  decimals = if @places == 0 { "" } else { ".{(@digits % scale).zero_pad(@places)}" }
  factor("{@digits / scale}{decimals}", model.decimal(@digits, @places))
}

fn typed_unit(unit: Unit) -> Typed {
  name: Text = if unit.symbol.is_empty() { unit.plural } else { unit.symbol }
  factor(name, model.meters_in(unit))
}

fn apply(operator: Operator, left: Number?, right: Number?) -> Number? {
  (x, y) = (try left, try right)
  match operator {
    :add => x.plus(y)
    :subtract => x.plus(y.negated())
    :multiply => x.times(y)
    :divide => x.times(try y.inverse())
  }
}

pub fn Typed.combine(self, operator: Operator, other: Typed) -> Typed {
  (sign, rank, right_rank) = match operator {
    :add => ("+", Rank.sum, Rank.product)
    :subtract => (" - ", Rank.sum, Rank.product)
    :multiply => (" * ", Rank.product, Rank.factor)
    :divide => ("/", Rank.product, Rank.factor)
  }

  text = "{@as_operand(rank)}{sign}{other.as_operand(right_rank)}"
  Typed { text, rank, value: apply(operator, @value, other.value) }
}

// Leaves out the `*`, unless that would run two units' names together.
fn Typed.in_unit(self, unit: Unit) -> Typed {
  product = @combine(:multiply, typed_unit(unit))
  count = @as_operand(:product)
  if count.bytes[count.size - 1].is_letter() and not count.ends_with("pi") { return product }
  Typed { ..product, text: "{count} {typed_unit(unit).text}" }
}

fn Typed.square_root(self) -> Typed { factor("sqrt({@text})", @value?.square_root()) }

fn typed_diagonal(sides: [Typed]) -> Typed {
  var square = some(model.decimal(0))
  for side in sides {
    square = apply(:add, square, apply(:multiply, side.value, side.value))
  }

  factor("diagonal({sides.map(side => side.text).join(", ")})", square?.square_root())
}

// Any amount can be typed as a plain number or as a length, so no dimensions ever clash.
pub fn Amount.typed(self, is_length: Bool) -> Typed {
  match self {
    :number(numeral) => from_plain(numeral.typed(), is_length)
    :pi => from_plain(factor("pi", model.pi()), is_length)
    :root(square) => from_plain(square.typed().square_root(), is_length)
    :root_of(left, operator, right) =>
      from_plain(left.typed().combine(operator, right.typed()).square_root(), is_length)
    :diagonal(first, others) => {
      var sides: List<Typed> = [first.typed().in_unit(:foot)]
      for side in others.first_items(3) { sides.push(side.typed().in_unit(:meter)) }
      from_length(typed_diagonal(sides), is_length)
    }
    :unit(unit) => from_length(typed_unit(unit), is_length)
    :measure(count, unit) => from_length(count.typed(false).in_unit(unit), is_length)
    :negated(inner) => {
      operand = inner.typed(is_length)
      factor("-{operand.as_operand(:factor)}", operand.value?.negated())
    }
    :combined(left, operator, right) => left.typed(is_length).extend(operator, right, is_length)
    :chain(first, one, second, other, third) =>
      first.typed(is_length).extend(one, second, is_length).extend(other, third, is_length)
  }
}

fn Typed.extend(self, operator: Operator, other: Amount, is_length: Bool) -> Typed {
  @combine(operator, other.typed(is_length and operator is :add | :subtract))
}

fn from_plain(take plain: Typed, is_length: Bool) -> Typed {
  if is_length { plain.in_unit(:meter) } else { plain }
}

fn from_length(take length: Typed, is_length: Bool) -> Typed {
  if is_length { length } else { length.combine(:divide, typed_unit(:yard)) }
}
