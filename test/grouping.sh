#!/bin/sh
# Lists, thins and finds the groups of 10 million records.
set -eu
. hosts/c/build.sh

build_library grouping
run hosts/c/grouping.c 10000000
