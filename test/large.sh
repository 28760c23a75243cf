#!/bin/sh
# Sorts more than 4 GiB of records through the built library. It runs in the package's folder.
set -eu

stet build --lib c keysort.stet -o dist/large
cc -O2 -Wall -Wextra -Werror -iquote dist/large hosts/c/large.c dist/large/libkeysort.a \
  -pthread -o dist/large/large
dist/large/large
