#!/bin/sh
# Times a busy day, backlogs and a month with many holidays from C++. It runs in the package's folder.
set -eu

lib=dist/load_c
. test/cpp/build.sh

for name in load backlog month; do
  build test/cpp/$name.cpp
  dist/$name
done
