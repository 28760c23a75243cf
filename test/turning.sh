#!/bin/sh
# Turns 10 million records round and back.
set -eu
. hosts/c/build.sh

build_library turning
run hosts/c/turning.c 10000000
