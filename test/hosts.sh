#!/bin/sh
set -e
# Runs the C++ tests, the demo and the README's example.

out=tmp/hosts
. test/support/build.sh

build cpp/tests.cpp
$out/tests

build cpp/demo.cpp
$out/demo > $out/demo.txt
diff cpp/demo.expected $out/demo.txt

readme_block() { sed -n '/^```'"$1"'$/,/^```$/p' README.md | grep -v '^```'; }

readme_block cpp > $out/example.cpp
build $out/example.cpp
$out/example > $out/example.txt
readme_block text | diff - $out/example.txt
