#!/bin/sh
# Sorts 5 million records of several shapes, with their companions.
set -eu
. hosts/c/build.sh

build_library sorting
run hosts/c/sorting.c 5000000
