// The text around a number mustn't change how the number is read.
import ./helpers { changing, sketch }

test "a row of dots or a currency's full stop isn't a decimal mark" {
  label = each("Loading...", "Loading..", "S/.")
  expect sketch(changing("{label}9", "{label}10").frame(50ms)) == "{label}[01][90]"
}
