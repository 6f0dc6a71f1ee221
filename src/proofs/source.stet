// Why a square root's terms close in on it, and why pi's windows never shut.
part of source

spec data Parts { radicand: Int, root: Int, offset: Int, divisor: Int }

spec fn parts(radicand: Integer, root: Integer, offset: Integer, divisor: Integer) -> Parts {
  Parts {
    radicand: radicand.value(),
    root: root.value(),
    offset: offset.value(),
    divisor: divisor.value(),
  }
}

// With x for both fractions, its sign says which side of the root x is on.
spec fn excess(square: Ratio, x: Ratio, y: Ratio) -> Int {
  square.bottom * x.top * y.top - square.top * x.bottom * y.bottom
}

spec fn side(seen: Window) -> Int {
  if cross(seen.latest, seen.previous) > 0 { 1 } else { -1 }
}

spec fn last_divisor(square: Ratio, seen: Window) -> Int {
  -side(seen) * excess(square, seen.previous, seen.previous)
}

// A surd's small numbers measure how far its window's long ones are from the root.
spec fn is_on_track(square: Ratio, seen: Window, surd: Parts) -> Bool {
  Parts { radicand, root, offset, divisor } = surd
  root * root < radicand < (root + 1) * (root + 1)
    and -root <= offset <= root
    and divisor > 0
    and (seen == unread() or (seen.has_room() and divisor <= root + offset))
    and radicand - offset * offset == divisor * last_divisor(square, seen)
    and excess(square, seen.latest, seen.latest) == side(seen) * divisor
    and excess(square, seen.latest, seen.previous) == -side(seen) * offset
}

proof fn term_stays_on_track(square: Ratio, seen: Window, surd: Parts, term: Int, divisor: Int) {
  spec offset = surd.divisor * term - surd.offset
  spec next = seen.after(term, 1)

  require is_on_track(square, seen, surd)
  require term * surd.divisor <= surd.root + surd.offset < (term + 1) * surd.divisor
  require divisor * surd.divisor <= surd.radicand - offset * offset < (divisor + 1) * surd.divisor

  claim seen.can_take(term, 1), is_on_track(square, next, Parts { ..surd, offset, divisor })

  window.piece_leaves_room(seen, term, 1)
  exact = last_divisor(square, seen) + term * (surd.offset - offset)
  prove divisor == exact
  divisor_stays_small(surd.radicand, surd.root, offset, surd.divisor, divisor)
  excess_after_term(square, seen, term)
}

proof fn divisor_stays_small(radicand: Int, root: Int, offset: Int, last: Int, divisor: Int) {
  require root * root < radicand < (root + 1) * (root + 1), -root <= offset <= root
  require last > root - offset, radicand - offset * offset == divisor * last
  claim 0 < divisor <= root + offset
}

proof fn excess_after_term(square: Ratio, seen: Window, term: Int) {
  spec next = seen.after(term, 1)
  spec own = excess(square, seen.latest, seen.latest)
  spec mixed = excess(square, seen.latest, seen.previous)
  claim excess(square, next.latest, next.latest)
    == term * term * own + 2 * term * mixed + excess(square, seen.previous, seen.previous)
  claim excess(square, next.latest, next.previous) == term * own + mixed
  claim excess(square, next.previous, next.previous) == own
}

proof fn track_surrounds_root(square: Ratio, seen: Window, surd: Parts) {
  require is_on_track(square, seen, surd), seen != unread()
  claim seen.surrounds_root_of(square)

  far = surd.divisor - 2 * surd.offset - last_divisor(square, seen)
  prove far < 0
}

proof fn pi_leaves_room(pieces: Int) {
  claim pieces <= 0 or window_on_pi(pieces).has_room()

  if pieces > 1 {
    pi_leaves_room(pieces - 1)
    window.piece_leaves_room(window_on_pi(pieces - 1), 2 * pieces - 3, (pieces - 1) * (pieces - 1))
  }
}

spec fn middle_of(seen: Window) -> Ratio { mediant(seen.latest, seen.far_end()) }

pub spec fn Source.sample(self) -> Ratio {
  match self {
    :rational(_) => ratio(0, 1)
    :surd(surd) => middle_of(surd.window)
    :pi(pieces_given) => middle_of(window_on_pi(pieces_given))
  }
}

pub proof fn Source.admits_sample(self) {
  claim @admits(@sample())

  if self is :pi(pieces_given) { pi_leaves_room(pieces_given) }
}
