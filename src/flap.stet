// A split flap, which can only advance through its cycle, one symbol at a time.
import ./frame { View }
import ./motion { Fraction, Period, progress }
import ./reading { Symbol, symbols_in }

// The symbols on a flap, in order, and how long it takes to flip from one to the next.
pub type Cycle { symbols: List<Symbol>, flip: Period } where symbols.size > 0

// With a symbol in two places, a flap would have two different things to show after it.
pub type BadCycle = empty | repeated(Text)

BadCycle is Shown {
  fn text(self) -> Text {
    match self {
      :empty => "the flap cycle has no symbols"
      :repeated(character) => "the flap cycle has '{character}' more than once"
    }
  }
}

// A new column starts on the first symbol, which is usually a space.
pub fn Cycle.new(characters: Str, flip: Period = 80ms) -> Cycle fails BadCycle {
  var symbols = List<Symbol>()
  for symbol in symbols_in(characters) {
    if symbols.has(symbol) { fail :repeated(symbol.character()) }
    symbols.push(symbol)
  }

  if symbols.is_empty() { fail :empty }
  Cycle { symbols, flip }
}

internal fn Cycle.has(self, symbol: Symbol) -> Bool { @symbols.has(symbol) }

internal spec fn Cycle.goes_round_in(self, time: Duration) -> Bool { time / @flip >= @symbols.size }

pub spec fn Cycle.flip_outlasts(self, time: Duration) -> Bool { time < @flip }

// Whether `next` comes straight after `symbol`, as the first does after the last.
pub spec fn are_consecutive(cycle: Cycle, symbol: Symbol, next: Symbol) -> Bool {
  any at, each in cycle.symbols {
    each == symbol and cycle.symbols[(at + 1) % cycle.symbols.size] == next
  }
}

fn Cycle.index_of(self, symbol: Symbol) -> Size {
  @symbols.find(symbol) else panic("a flap is only given symbols that are in its cycle")
}

// It leaves the symbol at index `origin` at the time `start`, and stops after `flips` flips.
pub type Flap { pub readonly cycle: Cycle, origin: Size, flips: Size = 0, start: Duration = 0s }
  where origin < cycle.symbols.size and flips <= cycle.symbols.size

pub fn Flap.new(cycle: Cycle, symbol: Symbol) -> Flap {
  Flap { cycle, origin: cycle.index_of(symbol) }
}

pub fn Flap.home(self) -> Symbol { @cycle.symbols[0] }
pub fn Flap.target(self) -> Symbol { @symbol_after(@flips) }
fn Flap.symbol_after(self, flips: Int) -> Symbol { @cycle.symbols[@index_after(flips)] }

fn Flap.index_after(self, flips: Int) -> Size { (@origin + flips).floor_mod(@cycle.symbols.size) }

pub fn Flap.view(self, now: Duration) -> View {
  done = @flips_done(now)
  View { current: @symbol_after(done), next: @symbol_after(done + 1), offset: @phase(now) }
}

fn Flap.flips_done(self, now: Duration) -> Size { min(@elapsed(now) / @cycle.flip, @flips) }

// How far it has got through the flip that it's making.
fn Flap.phase(self, now: Duration) -> Fraction { progress(@time_in_flip(now), @cycle.flip) }

pub fn Flap.is_settled(self, now: Duration) -> Bool { @flips_done(now) == @flips }

// Whether it has either nowhere to go or set off by the time `latest`.
pub spec fn Flap.is_on_time(self, latest: Duration) -> Bool { @flips == 0 or @start <= latest }

fn Flap.elapsed(self, now: Duration) -> Duration { max(now - @start, 0s) }

fn Flap.time_in_flip(self, now: Duration) -> Duration {
  if @is_settled(now) { 0s } else { @elapsed(now) % @cycle.flip }
}

// A flip that has begun has to finish, even if that takes it past the new symbol.
pub fn Flap.flip_to(edit self, symbol: Symbol, now: Duration) {
  claim @target() == symbol
  claim @view(now) == (old self).view(now)
  claim if symbol == (old self).target() { identical(self, old self) }

  if symbol == @target() { return }
  origin = @index_after(@flips_done(now))
  begun = if @time_in_flip(now) > 0s { 1 } else { 0 }
  flips = begun + (@cycle.index_of(symbol) - origin - begun).floor_mod(@cycle.symbols.size)
  self = Flap { cycle: @cycle, origin, flips, start: now - @time_in_flip(now) }
}

pub proof fn stops_in_one_turn(flap: Flap, latest: Duration, now: Duration) {
  require flap.is_on_time(latest), flap.cycle.goes_round_in(now - latest)

  claim flap.is_settled(now)
}

pub proof fn skips_nothing(flap: Flap, earlier: Duration, later: Duration) {
  require earlier <= later, flap.cycle.flip_outlasts(later - earlier)

  spec first = flap.view(earlier)
  spec second = flap.view(later)

  claim are_consecutive(flap.cycle, first.current, first.next) and first.offset >= 0
  claim (second.current == first.current and second.offset >= first.offset)
    or second.current == first.next

  // There's only time for one more flip to finish.
  done = flap.flips_done(earlier)
  prove flap.flips_done(later) <= done + 1
}
