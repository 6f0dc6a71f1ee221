// Lemmas about the value of a list of limbs.
part of natural

proof fn places_multiply(first: Int, second: Int) {
  require first >= 0, second >= 0
  claim place(first + second) == place(first) * place(second)
}

proof fn value_splits(limbs: [Limb], at: Int) {
  require 0 <= at <= limbs.size
  claim value_of(limbs) == value_of(limbs[..at]) + place(at) * value_of(limbs[at..])

  if at < limbs.size {
    value_splits(limbs[..limbs.size - 1], at)
    places_multiply(at, limbs.size - 1 - at)
  }
}

proof fn zeros_add_nothing(limbs: [Limb], padded: [Limb]) {
  require limbs.is_prefix_of(padded), every at in limbs.size..padded.size { padded[at] == 0 }
  claim value_of(padded) == value_of(limbs)

  if limbs.size < padded.size { zeros_add_nothing(limbs, padded[..padded.size - 1]) }
}

proof fn change_of_part(before: [Limb], after: [Limb], start: Int, end: Int) {
  require 0 <= start <= end <= before.size, after.size == before.size
  require after[..start] == before[..start], after[end..] == before[end..]
  claim value_of(after) - value_of(before)
    == place(start) * (value_of(after[start..end]) - value_of(before[start..end]))
  claim place(end) == place(start) * place(end - start)

  value_splits(before[..end], start)
}

proof fn shorter_is_smaller(first: Natural, second: Natural) {
  claim if first.limbs.size < second.limbs.size { first.value() < second.value() }

  if first.limbs.size < second.limbs.size {
    places_multiply(first.limbs.size, second.limbs.size - 1 - first.limbs.size)
  }
}

pub proof fn equal_values_are_equal(first: Natural, second: Natural) {
  claim if first.value() == second.value() { first == second }

  shorter_is_smaller(first, second)
  shorter_is_smaller(second, first)
  if first.value() == second.value() { limbs_are_unique(first.limbs, second.limbs) }
}

proof fn limbs_are_unique(first: [Limb], second: [Limb]) {
  require first.size == second.size, value_of(first) == value_of(second)
  claim first == second

  if first.size > 0 {
    top = first.size - 1
    prove first[top] == second[top]
    limbs_are_unique(first[..top], second[..top])
  }
}

proof fn root_starts_high(limbs: [Limb], half: Int, leading: Int) {
  require 0 <= 2 * half <= limbs.size, leading >= 1
  require value_of(limbs[2 * half..]) < leading * leading
  claim value_of(limbs) < (leading * place(half) + 1) * (leading * place(half) + 1)

  value_splits(limbs, 2 * half)
  places_multiply(half, half)
}

// The average of a guess and its quotient is never below the root, and is below any guess that's
// too high.
proof fn newton_step(square: Int, guess: Int, quotient: Int, next: Int) {
  require guess > 0, quotient * guess <= square < (quotient + 1) * guess
  require quotient >= 0, 2 * next <= guess + quotient <= 2 * next + 1
  claim square < (next + 1) * (next + 1)
  claim if next >= guess { guess * guess <= square }
}

proof fn digits_split(digits: [u8], at: Int) {
  require 0 <= at <= digits.size
  claim value_of_digits(digits, 10)
    == value_of_digits(digits[..at], 10) * Int(10).power(digits.size - at)
      + value_of_digits(digits[at..], 10)

  if at < digits.size { digits_split(digits[..digits.size - 1], at) }
}

proof fn last_limb_splits(digits: [u8], start: Int, end: Int) {
  require 0 <= end <= digits.size, start == max(end - limb_digits, 0)
  claim value_of_digits(digits[..end], 10)
    == value_of_digits(digits[..start], 10) * base + value_of_digits(digits[start..end], 10)

  digits_split(digits[..end], start)
  prove Int(10).power(limb_digits) == base
}

proof fn digits_append(high: Int, low: Int, width: Int) {
  require high > 0, width > 0, 0 <= low < Int(10).power(width)
  decreases width
  claim decimal(high * Int(10).power(width) + low) == decimal(high) + zero_padded(low, width)

  if width > 1 { digits_append(high, low / 10, width - 1) }
}

proof fn limb_appends(high: Int, limb: Limb) {
  require high > 0
  claim decimal(high * base + limb) == decimal(high) + zero_padded(limb, limb_digits)

  digits_append(high, limb, limb_digits)
}
