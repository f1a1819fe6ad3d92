#!/bin/sh
# Tests that README.md's example prints what it says. It runs in the package's folder.
set -eu

lib=dist/readme_c
. test/cpp/build.sh

# Prints the nth block of code in some language.
block() {
  awk -v fence='```'"$1" -v n="$2" '/^```/ { inside = $0 == fence && ++seen == n; next } inside' README.md
}

block cpp 1 > $lib/readme.cpp
build $lib/readme.cpp
dist/readme > $lib/printed
block text 1 | diff - $lib/printed

# The example's minute is in Tokyo's hours, so the calendar changes nothing that it prints.
block cpp 2 > $lib/calendar
sed "/rules.max_skew = /r $lib/calendar" $lib/readme.cpp > $lib/readme_calendar.cpp
grep -q 'rules.calendar = ' $lib/readme_calendar.cpp
build $lib/readme_calendar.cpp
dist/readme_calendar | diff $lib/printed -
