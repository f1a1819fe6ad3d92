#!/bin/sh
# Calls the library from C++ while memory runs short. It runs in the package's folder.
set -eu

if ! getconf GNU_LIBC_VERSION > /dev/null 2>&1; then
  echo "these tests stand in for glibc's malloc" > "$SKIP_FILE"
  exit 0
fi

lib=dist/memory_c
. test/cpp/build.sh

build test/cpp/memory.cpp
dist/memory

# A heap cuts small blocks from larger ones. This way, each of them can fail too.
cc -O2 -Dbooking_WITHOUT_SPANS -c $lib/booking_rt.c -o $lib/booking_rt.o
build test/cpp/memory.cpp
dist/memory
