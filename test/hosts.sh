#!/bin/sh
# Builds the library for C, and runs the C programs against it. It runs in the package's folder.
set -eu

stet build --lib c keysort.stet -o dist/c

compile() {
  cc -O2 -Wall -Wextra -Werror -iquote dist/c "hosts/c/$1.c" dist/c/libkeysort.a -pthread \
    -o "dist/$1"
}

compile tests
dist/tests

compile threads
dist/threads

compile nightly
dist/nightly > dist/nightly.out
diff hosts/c/nightly.expected dist/nightly.out

# The README's example for groups has to print what the README says.
readme_block() {
  sed -n '/^## Groups/,/^## Memory/p' README.md | sed -n '/^```'"$1"'$/,/^```$/p' | sed '1d;$d'
}

readme_block c > dist/totals.c
cc -O2 -Wall -Wextra -Werror -iquote dist/c dist/totals.c dist/c/libkeysort.a -pthread \
  -o dist/totals
dist/totals > dist/totals.out
readme_block text | diff - dist/totals.out

compile scale
dist/scale 5000000

compile night
dist/night 3000000
