// What the caller chooses about a display.
import ./frame { Widths }
import ./motion { Period }

// In `roll`, only the digits that changed move. In `full_carry`, the ones below them go round too,
// as if they were geared together.
pub type Mode = roll | full_carry

pub data Options {
  mode: Mode = :roll,
  widths: Widths = Widths {},
  duration: Period = 600ms,  // How long a column takes to roll, to arrive or to leave.
  decimal_mark: Char = '.',
}
