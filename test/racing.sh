#!/bin/sh
# Checks that turns take less time than sorts. It runs in the package's folder.
set -eu

stet build --lib c keysort.stet -o dist/racing
cc -O2 -Wall -Wextra -Werror -iquote dist/racing hosts/c/racing.c \
  dist/racing/libkeysort.a -pthread -o dist/racing/racing
dist/racing/racing 100
