#!/bin/sh
# Builds a C++ caller for each way of writing a sky's infrared. It starts in the package's folder.
set -eu

stet build --lib c street.stet -o dist/sky
(cd dist/sky && cc -O2 -c street_rt.c street_try.c)

# A caller may not turn warnings on, or read them, so only an error counts as a refusal.
meaning_of() {
  if c++ -std=c++20 -w -isystem dist/sky -Ihosts/cpp "-DSKY=$1" test/cpp/sky.cpp \
    dist/sky/*.o dist/sky/libstreet.a -pthread -o dist/sky/caller 2> /dev/null; then
    dist/sky/caller
  else
    echo "an error"
  fi
}

# Takes a pattern for what a sky may come to, and then some ways of writing it.
misread=0
expect_sky() {
  wanted=$1
  shift
  for written; do
    found=$(meaning_of "$written")
    if ! echo "$found" | grep -Eqx "$wanted"; then
      echo "A sky of $written gives $found, and not $wanted." >&2
      misread=1
    fi
  done
}

expect_sky '400' ir '{ir}' 400 measured
expect_sky '0' 0 '{0}'
expect_sky 'the estimate' '{}' missing std::nullopt
expect_sky '400|an error' '{true, 400}' '{.value = 400}' '{.is_some = true, .value = 400}' '{{400}}'
expect_sky 'the estimate|an error' '{false, 400}' '{false}' '{{}}' nullptr
expect_sky 'an error' '{true}'
[ $misread = 0 ]
