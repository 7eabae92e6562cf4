# The scripts in test/ run side by side, so each sets `out` to a folder of its own and then sources
# this, which builds the library there.

stet build --lib c labels.stet -o "$out"
cc -O2 -c "$out/labels_rt.c" -o "$out/labels_rt.o"

# Compiles a C++ file to a program of the same name in `out`.
build() {
  c++ -std=c++17 -Wall -Wextra -Werror -O2 -I"$out" -Icpp "$1" \
    "$out/labels_rt.o" "$out/liblabels.a" -pthread -o "$out/$(basename "$1" .cpp)"
}
