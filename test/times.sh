#!/bin/sh
# Builds the library, and times it on buildings of many rooms. It runs in the package's folder.
set -eu

out=dist/times
stet build --lib c fireloss.stet -o $out
(cd $out && cc -O2 -c fireloss_rt.c fireloss_try.c)

for program in tall_buildings leaks; do
  c++ -std=c++20 -O1 -Wall -Wextra -Werror -I$out "hosts/cpp/$program.cpp" \
    $out/fireloss_rt.o $out/fireloss_try.o $out/libfireloss.a -pthread -o "$out/$program"
  "$out/$program"
done
