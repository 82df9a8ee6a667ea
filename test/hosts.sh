#!/bin/sh
# Tests the answers and the refusals that a C++ caller gets. It runs in the package's folder.
set -eu

out=dist/test
. hosts/cpp/build.sh

run tests
run refusals
run every_field
run old_callers
run plain_links

sed -n '/^using Floors/,/^}/p' README.md > $out/readme_floors.hpp
run floors

run demo > $out/demo.txt
diff hosts/cpp/demo.txt $out/demo.txt
