#!/bin/sh
set -e
# Times large batches from C++, on a pile and among buildings.

out=tmp/crowds
. test/support/build.sh

build cpp/scale.cpp
$out/scale crowds 100000
