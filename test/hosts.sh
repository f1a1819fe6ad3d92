#!/bin/sh
# Builds the library for C++, and runs its callers there. It runs in the package's folder.
set -eu

stet build --lib c booking.stet -o dist/c
cc -O2 -c dist/c/booking_rt.c -o dist/c/booking_rt.o
cc -O2 -c dist/c/booking_try.c -o dist/c/booking_try.o

build() {
  c++ -std=c++17 -O2 -Wall -Wextra -Werror -Idist/c "hosts/cpp/$1.cpp" \
    dist/c/booking_rt.o dist/c/booking_try.o dist/c/libbooking.a -pthread -o "dist/$1"
}

build tests
dist/tests
