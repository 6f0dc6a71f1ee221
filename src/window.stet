// What an endless source's pieces have said so far about its number. None of this is compiled.
import ./ratio { Ratio, ratio }

// The number is (latest * rest + previous), part by part, where `rest` is what's still to come.
pub spec data Window { latest: Ratio, previous: Ratio }

pub spec fn unread() -> Window { Window { latest: ratio(1, 0), previous: ratio(0, 1) } }

// The window once the source has said that its rest is `low + width / next_rest`.
pub spec fn Window.after(self, low: Int, width: Int) -> Window {
  Window { latest: mediant(@latest.scaled(low), @previous), previous: @latest.scaled(width) }
}

// The number lies between `latest`, where its rest is infinite, and this, where its rest is 1.
pub spec fn Window.far_end(self) -> Ratio { mediant(@latest, @previous) }

pub spec fn Window.contains(self, x: Ratio) -> Bool {
  if x.bottom <= 0 { return false }
  self == unread()
    or (@latest.is_below(x) and x.is_below(@far_end()))
    or (@far_end().is_below(x) and x.is_below(@latest))
}

// What's still to come, if the number is x.
pub spec fn Window.rest_of(self, x: Ratio) -> Ratio {
  ratio(cross(x, @previous), cross(@latest, x))
}

// Whether its ends are two different numbers, and neither is negative.
pub spec fn Window.has_room(self) -> Bool {
  cross(@latest, @previous) != 0
    and @latest.top >= 0
    and @latest.bottom > 0
    and @previous.top >= 0
    and @previous.bottom >= 0
}

pub spec fn Window.surrounds_root_of(self, square: Ratio) -> Bool {
  (near, far) = (squared(@latest), squared(@far_end()))
  (near.is_below(square) and square.is_below(far))
    or (far.is_below(square) and square.is_below(near))
}

pub spec fn squared(x: Ratio) -> Ratio { ratio(x.top * x.top, x.bottom * x.bottom) }

pub spec fn mediant(x: Ratio, y: Ratio) -> Ratio { ratio(x.top + y.top, x.bottom + y.bottom) }

pub spec fn cross(x: Ratio, y: Ratio) -> Int { x.top * y.bottom - y.top * x.bottom }

// Every piece but the first has to be at least 1.
pub spec fn Window.can_take(self, low: Int, width: Int) -> Bool {
  width >= 1 and if self == unread() { low >= 0 } else { @has_room() and low >= 1 }
}

pub proof fn piece_leaves_room(window: Window, low: Int, width: Int) {
  require window.can_take(low, width)

  spec next = window.after(low, width)
  claim cross(next.latest, next.previous) == -width * cross(window.latest, window.previous)
  claim next.has_room()
}

// A piece narrows the window, and is true of every number that's still in it.
pub proof fn piece_is_true(window: Window, low: Int, width: Int, x: Ratio) {
  require window.can_take(low, width), window.after(low, width).contains(x)

  spec rest = window.after(low, width).rest_of(x)
  claim window.contains(x), rest.is_tail(false)
  claim window.rest_of(x).is_same(ratio(low * rest.top + width * rest.bottom, rest.top))

  piece_leaves_room(window, low, width)
  before = window.rest_of(x)
  prove rest == ratio(-width * before.bottom, low * before.bottom - before.top)
  prove if window != unread() { before.is_tail(false) }
}
