// What the caller chooses about a display.
import ./frame { Widths }
import ./motion { Period }

pub data Options {
  widths: Widths = Widths {},
  duration: Period = 600ms,  // How long a column takes to roll, to arrive or to leave.
  decimal_mark: Char = '.',
}
