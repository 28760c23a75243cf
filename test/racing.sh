#!/bin/sh
# Checks that turns take less time than sorts.
set -eu
. hosts/c/build.sh

build_library racing
run hosts/c/racing.c 100
