#!/bin/sh
set -e
# Times single edits from C++.

out=tmp/single_edits
. test/support/build.sh

build cpp/single_edits.cpp
$out/single_edits
