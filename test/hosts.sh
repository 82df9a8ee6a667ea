#!/bin/sh
# Builds the library, and runs the C++ programs against it. It runs in the package's folder.
set -eu

out=dist/test
stet build --lib c fireloss.stet -o $out
(cd $out && cc -O2 -c fireloss_rt.c fireloss_try.c)

compile() {
  c++ -std=c++20 -O1 -Wall -Wextra -Werror -I$out "hosts/cpp/$1.cpp" \
    $out/fireloss_rt.o $out/fireloss_try.o $out/libfireloss.a -pthread -o "$out/$1"
}

compile tests
$out/tests

compile every_field
$out/every_field

compile plain_links
$out/plain_links

sed -n '/^using Floors/,/^}/p' README.md > $out/readme_floors.hpp
compile floors
$out/floors

compile demo
$out/demo > $out/demo.txt
diff hosts/cpp/demo.txt $out/demo.txt

compile large_site
$out/large_site

compile wall_layouts
$out/wall_layouts
