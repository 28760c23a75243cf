# keysort

A library for C programs that sorts fixed-size records in place, by several typed keys.
