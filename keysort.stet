// Sorts a C program's fixed-size records in place, by several typed keys.
