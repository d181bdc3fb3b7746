// What the caller chooses about a display.
import ./flap { Cycle }
import ./frame { Widths }
import ./motion { Period }
import ./number { Number }
import ./reading { Cell, Reading, Symbol, are_digits_of, are_in_order, symbols_in }

// In `roll`, only the digits that changed move. In `full_carry`, the ones below them go round too,
// as if they were geared together. In `flap`, every symbol of the cycle is on a split flap.
pub type Mode = roll | full_carry | flap(Cycle)

pub data Options {
  mode: Mode = :roll,
  widths: Widths = Widths {},
  duration: Period = 600ms,  // How long a column takes to roll, to arrive or to leave.
  decimal_mark: Char = '.',
}

// Whether this is time enough for a display to settle: one duration, and one turn of any flap
// cycle.
pub spec fn Options.settles_in(self, time: Duration) -> Bool {
  time >= @duration and if @mode is :flap(cycle) { cycle.goes_round_in(time) } else { true }
}

internal spec fn Options.accepts(self, symbol: Symbol) -> Bool {
  if @mode is :flap(cycle) and symbol is :digit(_, _) { cycle.has(symbol) } else { true }
}

// Only a digit that's missing from a flap cycle can't be shown.
pub spec fn Options.can_show(self, value: Str) -> Bool {
  Reading.of(value, @decimal_mark).cells.all(cell => @accepts(cell.symbol))
}

// Such a digit could only be shown by leaving the cycle.
pub data NotInCycle { digit: Text }

NotInCycle is Shown {
  fn text(self) -> Text { "the flap cycle has no digit '{@digit}'" }
}

pub fn read_value(value: Str, options: Options) -> Reading fails NotInCycle {
  claim if succeeds {
    result.cells.flat_map(cell => cell.symbol.spelling()) == value
  }

  claim if succeeds {
    are_in_order(result.cells) and are_digits_of(result.cells, result.number)
  }

  claim if succeeds { result.cells.all(cell => options.accepts(cell.symbol)) }
  claim succeeds == options.can_show(value)

  var reading = Reading.of(value, options.decimal_mark)
  :flap(cycle) = options.mode else return reading
  for cell in reading.cells {
    if cell.symbol is :digit(_, _) and not cycle.has(cell.symbol) {
      fail NotInCycle { digit: cell.symbol.character() }
    }
  }

  reading.place_padding(symbol => cycle.has(symbol))
  reading
}

// A label is all prefix. Its digits are printed like any other character, unless they're on a flap.
pub fn read_label(text: Str, options: Options) -> Reading {
  claim result.cells.flat_map(cell => cell.symbol.spelling()) == text
  claim result.cells.all(cell => cell.place is :prefix and options.accepts(cell.symbol))

  var cells = List<Cell>()
  for symbol in symbols_in(text) {
    is_on_flap = options.mode is :flap(cycle) and cycle.has(symbol)
    cells.push(Cell {
      place: :prefix,
      symbol: if is_on_flap { symbol } else { :other(symbol.character()) },
    })
  }

  Reading { cells, number: Number.empty() }
}
