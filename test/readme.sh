#!/bin/sh
# Runs the README's examples by its own commands. Each has to print what the README says.
set -eu

# Prints the block of this language from this section.
block() {
  sed -n "/^## $1/,/^## /p" README.md | sed -n '/^```'"$2"'$/,/^```$/p' | sed '1d;$d'
}

sh -ec "$(block Building sh)"

for section in Sorting Groups Turning; do
  block "$section" c > dist/demo/example.c
  cc -fsyntax-only -Wall -Wextra -Werror dist/demo/example.c
  sh -ec "$(block Sorting sh)" > dist/demo/example.out
  test -s dist/demo/example.out
  block "$section" text | diff - dist/demo/example.out
done
