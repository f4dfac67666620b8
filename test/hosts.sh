#!/bin/sh
# Builds the library, and runs its C++ callers. It starts in the package's folder.
set -eu

stet build --lib c street.stet -o dist/c
(cd dist/c && cc -O2 -c street_rt.c street_try.c)

build() {
  c++ -std=c++20 -O2 -Wall -Wextra -Werror -isystem dist/c -Ihosts/cpp "$1" \
    dist/c/*.o dist/c/libstreet.a -pthread -o "dist/$(basename "$1" .cpp)"
}

build test/cpp/tests.cpp
dist/tests

build test/cpp/refusals.cpp
dist/refusals

build test/cpp/lane.cpp
dist/lane < plain/lane_hour.txt

# README.md shows this example whole, with what it prints.
shown_as() { sed -n "/^\`\`\`$1\$/,/^\`\`\`\$/p" README.md | sed '1d;$d'; }
build hosts/cpp/compare.cpp
dist/compare > dist/compare.txt
shown_as cpp | diff hosts/cpp/compare.cpp -
shown_as text | diff dist/compare.txt -

build hosts/cpp/heat_wave.cpp
dist/heat_wave > dist/heat_wave.txt
grep -q '^Watered trees: .* on day 10 of 10' dist/heat_wave.txt
grep -q '^Unwatered trees: .* on day [4-8] of 10' dist/heat_wave.txt
grep -Eq '^ +6 m +-8\.2 +-0\.2 +3[23][0-9]{3} +0 +24 +53 +43 +0$' dist/heat_wave.txt
grep -Eq '^ +25 m +-2\.3 +\+0\.0 +8[23][0-9]{2} +0 +19 +19 +72 +10$' dist/heat_wave.txt
grep -Eq '^ +100 m +-0\.6 +[-+]0\.0 +2[01][0-9]{2} +0 +17 +17 +57 +29$' dist/heat_wave.txt

build test/cpp/slats.cpp
dist/slats

build test/cpp/large.cpp
dist/large
