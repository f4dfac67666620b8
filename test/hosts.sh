#!/bin/sh
# Builds the library, and runs its C++ callers. It starts in the package's folder.
set -eu

stet build --lib c street.stet -o dist/c
(cd dist/c && cc -O2 -c street_rt.c street_try.c)

build() {
  c++ -std=c++20 -O2 -Wall -Wextra -Werror -isystem dist/c "hosts/cpp/$1.cpp" \
    dist/c/*.o dist/c/libstreet.a -pthread -o "dist/$1"
}

build tests
dist/tests
