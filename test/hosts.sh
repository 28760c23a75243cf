#!/bin/sh
# Runs the C tests and the small caller against the built library.
set -eu
. hosts/c/build.sh

build_library hosts
run hosts/c/tests.c
run hosts/c/threads.c

run hosts/c/nightly.c > "$out/nightly.out"
diff hosts/c/nightly.expected "$out/nightly.out"
