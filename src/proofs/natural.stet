// Lemmas about the value of a list of limbs.
part of natural

proof fn places_multiply(first: Int, second: Int) {
  require first >= 0, second >= 0
  claim place(first + second) == place(first) * place(second)
}

proof fn value_splits(limbs: [Limb], at: Int) {
  require 0 <= at <= limbs.size
  claim value_of(limbs) == value_of(limbs[..at]) + place(at) * value_of(limbs[at..])

  if at < limbs.size {
    value_splits(limbs[..limbs.size - 1], at)
    places_multiply(at, limbs.size - 1 - at)
  }
}

proof fn zeros_add_nothing(limbs: [Limb], padded: [Limb]) {
  require limbs.is_prefix_of(padded), every at in limbs.size..padded.size { padded[at] == 0 }
  claim value_of(padded) == value_of(limbs)

  if limbs.size < padded.size { zeros_add_nothing(limbs, padded[..padded.size - 1]) }
}

proof fn change_of_part(before: [Limb], after: [Limb], start: Int, end: Int) {
  require 0 <= start <= end <= before.size, after.size == before.size
  require after[..start] == before[..start], after[end..] == before[end..]
  claim value_of(after) - value_of(before)
    == place(start) * (value_of(after[start..end]) - value_of(before[start..end]))
  claim place(end) == place(start) * place(end - start)

  value_splits(before[..end], start)
}

proof fn shorter_is_smaller(first: Natural, second: Natural) {
  claim if first.limbs.size < second.limbs.size { first.value() < second.value() }

  if first.limbs.size < second.limbs.size {
    places_multiply(first.limbs.size, second.limbs.size - 1 - first.limbs.size)
  }
}
