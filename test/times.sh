#!/bin/sh
# Times the library on large sites. It runs in the package's folder.
set -eu

out=dist/times
. hosts/cpp/build.sh

run large_site
run wall_layouts
run tall_buildings
run leaks
