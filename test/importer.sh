#!/bin/sh
# Adds the package to a new project as README.md says, and proves and releases programs there. An
# importer searches afresh for the package's proofs, since proofs/found isn't copied to it.
set -eu

package=$PWD
scratch=$(mktemp -d)
trap 'rm -rf "$scratch"' EXIT

stet new "$scratch/app" tool empty
cd "$scratch/app"
stet add "$package" ui/odometer

# Without --thorough, `stet prove` gives up sooner than a release does, which leaves a margin.
release() {
  cat > src/main.stet
  stet prove
  stet release
  out/main > printed.txt
  test -s printed.txt
}

# Prints README.md's nth block in this language.
readme_block() {
  awk -v fence="\`\`\`$1" -v wanted="$2" '
    /^```/ { is_inside = ($0 == fence && ++seen == wanted); next }
    is_inside
  ' "$package/README.md"
}

# An importer proves the claims of whatever it calls, so this one makes every call in every mode.
release <<'END'
import ui/odometer { Cycle, Display, Mode, Options, Part }

fn main() {
  for mode in [Mode.roll, Mode.full_carry, Mode.flap(Cycle(" 0123456789"))] {
    for start in [Display("9", Options { mode }), Display.of_parts([], Options { mode })] {
      var display = copy start
      display.set("1:00", 0s, direction: :up)
      display.set_parts([Part.label("name", "Lap "), Part.number("time", "0:59")], 100ms)
      Console.print("{display.value} {display.frame(1s).width} {display.is_settled(1s)}")
    }
  }
}
END

readme_block stet 1 | release
readme_block text 1 | diff - printed.txt
readme_block stet 2 | release
