#!/bin/sh
# Lists, thins and finds the groups of 10 million records. It runs in the package's folder.
set -eu

stet build --lib c keysort.stet -o dist/groups
cc -O2 -Wall -Wextra -Werror -iquote dist/groups hosts/c/grouping.c \
  dist/groups/libkeysort.a -pthread -o dist/groups/grouping
dist/groups/grouping 10000000
