// The mechanism behind a column's window.
import ./frame { View }
import ./motion { unit }
import ./options { Options }
import ./reading { Symbol }
import ./wheel { Direction, Wheel }

// A wheel comes with the zero of its script. A label never changes its character.
pub type Face = wheel(Char, Wheel) | label(Text)

pub fn Face.resting_on(symbol: Symbol, options: Options) -> Face {
  match symbol {
    :digit(zero, digit) => :wheel(zero, Wheel(digit, options.duration))
    :other(character) => :label(character)
  }
}

// The symbol that it will stop on.
pub fn Face.target(self) -> Symbol {
  match self {
    :wheel(zero, wheel) => :digit(zero, wheel.digit)
    :label(character) => :other(character)
  }
}

// What its column arrives from and leaves for. A digit that isn't written is a zero.
pub fn Face.home(self) -> Symbol {
  match self {
    :wheel(zero, _) => :digit(zero, 0)
    :label(character) => :other(character)
  }
}

pub fn Face.can_show(self, symbol: Symbol) -> Bool {
  match self {
    :wheel(zero, _) => symbol is :digit(its_zero, _) and its_zero == zero
    :label(character) => symbol is :other(its_character) and its_character == character
  }
}

pub fn Face.turn_to(
  edit self,
  symbol: Symbol,
  direction: Direction,
  now: Duration,
  must_lap: Bool,
) {
  require @can_show(symbol)

  if edit self is :wheel(_, wheel) and symbol is :digit(_, digit) {
    wheel.roll_to(digit, direction, now, must_lap)
  }
}

pub fn Face.view(self, now: Duration) -> View {
  match self {
    :wheel(zero, wheel) => {
      position = wheel.position(now)
      digit = position / unit
      next: Symbol = :digit(zero, (digit + 1) % 10)
      View { current: :digit(zero, digit), next, offset: -(position % unit) }
    }
    :label(_) => View { current: @target(), next: @target(), offset: 0 }
  }
}

pub fn Face.is_settled(self, now: Duration) -> Bool {
  match self {
    :wheel(_, wheel) => wheel.is_settled(now)
    :label(_) => true
  }
}
