#!/bin/sh
# Tests the answers and the refusals that a C++ caller gets. It runs in the package's folder.
set -eu

out=dist/test
. hosts/cpp/build.sh

run tests
run refusals
run every_field
run old_callers
run plain_links

# README.md's example is mill.cpp, and prints what it shows.
first_block() { awk -v fence="\`\`\`$1" 'inside && /^```/ { exit } inside; $0 == fence { inside = 1 }' README.md; }
first_block cpp | diff - hosts/cpp/mill.cpp
run mill > $out/mill.txt
first_block text | diff - $out/mill.txt

sed -n '/^using Floors/,/^}/p' README.md > $out/readme_floors.hpp
run floors

run demo > $out/demo.txt
diff hosts/cpp/demo.txt $out/demo.txt
