#!/bin/sh
# Calls the library from C++ while memory runs short. It runs in the package's folder.
set -eu

if ! getconf GNU_LIBC_VERSION > /dev/null 2>&1; then
  echo "these tests stand in for glibc's malloc" > "$SKIP_FILE"
  exit 0
fi

lib=dist/memory_c
. hosts/cpp/build.sh

build memory
dist/memory
