#!/bin/sh
# Turns 10 million records round and back. It runs in the package's folder.
set -eu

stet build --lib c keysort.stet -o dist/turning
cc -O2 -Wall -Wextra -Werror -iquote dist/turning hosts/c/turning.c \
  dist/turning/libkeysort.a -pthread -o dist/turning/turning
dist/turning/turning 10000000
