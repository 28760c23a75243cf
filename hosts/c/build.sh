# What the scripts in test/ share. They read it with `.`, and run in the package's folder.

# Builds the library for C, in the folder $out. The scripts run side by side, so each names its own.
build_library() {
  out="dist/$1"
  stet build --lib c keysort.stet -o "$out"
}

# Compiles a C program against that library, and runs it with the other arguments.
run() {
  program="$out/$(basename "$1" .c)"
  cc -O2 -Wall -Wextra -Werror -iquote "$out" "$1" "$out/libkeysort.a" -pthread -o "$program"
  shift
  "$program" "$@"
}
