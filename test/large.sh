#!/bin/sh
# Sorts more than 4 GiB of records through the built library.
set -eu
. hosts/c/build.sh

build_library large
run hosts/c/large.c
