#!/bin/sh
# Runs the C tests and the small caller against the built library.
set -eu
. hosts/c/build.sh

build_library hosts
run hosts/c/tests.c
run hosts/c/threads.c

run hosts/c/nightly.c > "$out/nightly.out"
diff hosts/c/nightly.expected "$out/nightly.out"

# The README's examples for groups and for turning have to print what the README says.
readme_block() {
  sed -n "/^## $1/,/^## /p" README.md | sed -n '/^```'"$2"'$/,/^```$/p' | sed '1d;$d'
}

for section in Groups Turning; do
  readme_block "$section" c > "$out/example.c"
  run "$out/example.c" > "$out/example.out"
  readme_block "$section" text | diff - "$out/example.out"
done
