// The prover has no irrational numbers, so claims about a stream are made for every guess at them.
// None of this is compiled.
import ./ratio { Ratio, ratio }

// A fraction to stand in for each root or pi, in a tree that's shaped like the stream's. Each place
// has its own, even if the same root is written twice. A rational source ignores its stand-in.
pub spec type Guess = single(Ratio) | pair(Guess, Guess)

pub spec fn Guess.stand_in(self) -> Ratio {
  if self is :single(x) { x } else { ratio(0, 1) }
}

pub spec fn Guess.left(self) -> Guess {
  if self is :pair(left, _) { left } else { self }
}

pub spec fn Guess.right(self) -> Guess {
  if self is :pair(_, right) { right } else { self }
}
