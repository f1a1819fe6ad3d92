#!/bin/sh
# Tests the C++ header. It runs in the package's folder.
set -eu

lib=dist/header_c
. test/cpp/build.sh

build test/cpp/header.cpp
dist/header
