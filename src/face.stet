// The mechanism behind a column's window.
import ./flap { Flap }
import ./frame { View }
import ./options { Options }
import ./reading { Symbol }
import ./track { Rim }
import ./wheel { Direction, Route, Wheel, Window }

// A wheel comes with the zero of its script. A printed face has one character, and never changes
// it.
pub type Face = wheel(Char, Wheel) | flap(Flap) | printed(Text)

pub fn Face.resting_on(symbol: Symbol, options: Options) -> Face {
  if options.mode is :flap(cycle) and cycle.has(symbol) { return :flap(Flap(cycle, symbol)) }
  match symbol {
    :digit(zero, digit) => :wheel(zero, Wheel(digit, options.duration))
    :other(character) => :printed(character)
  }
}

// The symbol that it will stop on.
pub fn Face.target(self) -> Symbol {
  match self {
    :wheel(zero, wheel) => :digit(zero, wheel.digit)
    :flap(flap) => flap.target()
    :printed(character) => :other(character)
  }
}

// What its column arrives from and leaves for. A digit that isn't written is a zero.
pub fn Face.home(self) -> Symbol {
  match self {
    :wheel(zero, _) => :digit(zero, 0)
    :flap(flap) => flap.home()
    :printed(character) => :other(character)
  }
}

pub fn Face.resting_at_home(self) -> Face {
  match self {
    :wheel(zero, wheel) => :wheel(zero, Wheel(0, wheel.motion.duration))
    :flap(flap) => :flap(Flap(flap.cycle, flap.home()))
    :printed(_) => self
  }
}

pub fn Face.can_show(self, symbol: Symbol) -> Bool {
  match self {
    :wheel(zero, _) => symbol is :digit(its_zero, _) and its_zero == zero
    :flap(flap) => flap.cycle.has(symbol)
    :printed(character) => symbol is :other(its_character) and its_character == character
  }
}

// Whether the two are the same kind of mechanism, in the same script.
pub spec fn Face.is_like(self, other: Face) -> Bool {
  match self {
    :wheel(zero, _) => other is :wheel(its_zero, _) and its_zero == zero
    :flap(_) => other is :flap(_)
    :printed(_) => other is :printed(_)
  }
}

// Whether the two might both be able to show some digit.
pub spec fn Face.competes_with(self, other: Face) -> Bool {
  if self is :wheel(zero, _) and other is :wheel(its_zero, _) { return zero == its_zero }
  self is not :printed(_) and other is not :printed(_)
}

// Whether this is what the earlier face should have become, when it was sent to this one's target.
pub spec fn Face.obeys(
  self,
  earlier: Face,
  direction: Direction,
  now: Duration,
  route: Route,
  rim: Rim,
) -> Bool {
  if @target() == earlier.target() and route is not :with_lap { return identical(self, earlier) }
  @is_like(earlier)
    and if self is :wheel(_, wheel) and earlier is :wheel(_, before) {
      wheel.obeys(before, direction, now, route, rim)
    } else {
      true
    }
}

pub fn Face.turn_to(
  edit self,
  symbol: Symbol,
  direction: Direction,
  now: Duration,
  route: Route,
  rim: Rim,
) {
  proved require @can_show(symbol)

  claim @target() == symbol
  claim @view(now) == (old self).view(now)
  claim @obeys(old self, direction, now, route, rim)

  match edit self {
    :wheel(_, wheel) => if symbol is :digit(_, digit) {
      wheel.roll_to(digit, direction, now, route, rim)
    }
    :flap(flap) => flap.flip_to(symbol, now)
    :printed(_) => {}
  }
}

pub fn Face.view(self, now: Duration) -> View {
  claim if @is_settled(now) { result.current == @target() and result.offset == 0 }

  match self {
    :wheel(zero, wheel) => {
      Window { low, high, risen } = wheel.window(now)
      next: Symbol = :digit(zero, high.floor_mod(10))
      View { current: :digit(zero, low.floor_mod(10)), next, offset: -risen }
    }
    :flap(flap) => flap.view(now)
    :printed(_) => View { current: @target(), next: @target(), offset: 0 }
  }
}

pub fn Face.is_settled(self, now: Duration) -> Bool {
  match self {
    :wheel(_, wheel) => wheel.is_settled(now)
    :flap(flap) => flap.is_settled(now)
    :printed(_) => true
  }
}

// Whether it has the mode and the pace of these options, and set off no later than the time
// `latest`.
pub spec fn Face.is_on_time(self, options: Options, latest: Duration) -> Bool {
  match self {
    :wheel(_, wheel) => options.mode is not :flap(_)
      and (options.mode is :roll or wheel.track.is_plain())
      and wheel.motion.is_on_time(options.duration, latest)
    :flap(flap) => options.mode == :flap(flap.cycle) and flap.is_on_time(latest)
    :printed(_) => true
  }
}
