#!/bin/sh
set -e
# Builds the library for C++, and runs its callers. It runs in the package's folder.

stet build --lib c labels.stet -o dist
cc -O2 -c dist/labels_rt.c -o dist/labels_rt.o

build() {
  c++ -std=c++17 -Wall -Wextra -Werror -O2 -Idist "cpp/$1.cpp" \
    dist/labels_rt.o dist/liblabels.a -pthread -o "dist/$1"
}

build tests
dist/tests

build scale
dist/scale 100000

build demo
dist/demo > dist/demo.txt
diff cpp/demo.expected dist/demo.txt
