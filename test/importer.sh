#!/bin/sh
# Follows README.md's "Start" in a new project, and proves and releases each of its samples there.
# An importer searches afresh for the package's proofs, since proofs/found isn't copied to it.
set -eu

package=$PWD
scratch=$(mktemp -d)
trap 'rm -rf "$scratch"' EXIT

stet new "$scratch/app" tool empty
cd "$scratch/app"
stet add "$package" ui/odometer

for sample in 1 2; do
  awk -v wanted="$sample" '
    /^```/ { is_inside = ($0 == "```stet" && ++seen == wanted); next }
    is_inside
  ' "$package/README.md" > src/main.stet

  stet prove
  stet release
  out/main > printed.txt
  test -s printed.txt
done
