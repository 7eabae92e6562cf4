#!/bin/sh
set -e
# Times each call from C++, on a large sheet.

out=tmp/country
. test/support/build.sh

build cpp/scale.cpp
$out/scale country 100000
