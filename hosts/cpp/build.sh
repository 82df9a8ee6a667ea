# Builds the library into $out, and defines `run`. The scripts in test/ run side by side, so each
# sets a folder of its own and then reads this file, from the package's folder.
stet build --lib c fireloss.stet -o "$out"
(cd "$out" && cc -O2 -c fireloss_rt.c fireloss_try.c)

# Compiles the program of that name in hosts/cpp, and runs it.
run() {
  c++ -std=c++20 -O1 -Wall -Wextra -Werror -I"$out" "hosts/cpp/$1.cpp" \
    "$out/fireloss_rt.o" "$out/fireloss_try.o" "$out/libfireloss.a" -pthread -o "$out/$1"
  "$out/$1"
}
