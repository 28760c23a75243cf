#!/bin/sh
# Builds the library for C, and runs the C programs against it. It runs in the package's folder.
set -eu

stet build --lib c keysort.stet -o dist/c

compile() {
  cc -O2 -Wall -Wextra -Werror -iquote dist/c "hosts/c/$1.c" dist/c/libkeysort.a -pthread \
    -o "dist/$1"
}

compile tests
dist/tests

compile threads
dist/threads

compile nightly
dist/nightly > dist/nightly.out
diff hosts/c/nightly.expected dist/nightly.out

# The README's examples for groups and for turning have to print what the README says.
readme_block() {
  sed -n "/^## $1/,/^## /p" README.md | sed -n '/^```'"$2"'$/,/^```$/p' | sed '1d;$d'
}

for section in Groups Turning; do
  readme_block "$section" c > dist/example.c
  cc -O2 -Wall -Wextra -Werror -iquote dist/c dist/example.c dist/c/libkeysort.a -pthread \
    -o dist/example
  dist/example > dist/example.out
  readme_block "$section" text | diff - dist/example.out
done

compile scale
dist/scale 5000000

compile night
dist/night 3000000
