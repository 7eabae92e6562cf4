#!/bin/sh
set -e
# Times single edits from C++. It builds in a folder of its own, so it can run beside hosts.sh.

out=tmp/single_edits
stet build --lib c labels.stet -o $out
cc -O2 -c $out/labels_rt.c -o $out/labels_rt.o
c++ -std=c++17 -Wall -Wextra -Werror -O2 -I$out cpp/single_edits.cpp \
  $out/labels_rt.o $out/liblabels.a -pthread -o $out/single_edits
$out/single_edits
