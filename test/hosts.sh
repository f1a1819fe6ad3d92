#!/bin/sh
# Builds the library for C++, and runs its callers there. It runs in the package's folder.
set -eu

stet build --lib c booking.stet -o dist/c
cc -O2 -c dist/c/booking_rt.c -o dist/c/booking_rt.o
cc -O2 -c dist/c/booking_try.c -o dist/c/booking_try.o

build() {
  c++ -std=c++17 -O2 -Wall -Wextra -Werror -Idist/c "hosts/cpp/$1.cpp" \
    dist/c/booking_rt.o dist/c/booking_try.o dist/c/libbooking.a -pthread -o "dist/$1"
}

build tests
dist/tests

build feed
dist/feed 1799283300 60 < hosts/cpp/sample.log > dist/sample.out 2> dist/sample.err
diff hosts/cpp/sample.out dist/sample.out
echo "line 11: the stamp is too far ahead of the feed's clock" | diff - dist/sample.err

# A line that can't be read is skipped, and each period up to the last quote gets a report.
printf 'nonsense\n130000 130000 Aoba USD/JPY 150 150\n' | dist/feed 0 60 > dist/quiet.out 2> dist/quiet.err
echo "line 1: that isn't a quote" | diff - dist/quiet.err
test "$(grep -c '^1 USD has no rate' dist/quiet.out)" = 3

# Prints the start of what the feed reports, so that a runaway one can't fill the disk.
reports() { dist/feed 1799283300 60 2> /dev/null | head -n 100; }

# A crash left just the first digit of line 12, and the log went on after a restart.
sed 12,13d hosts/cpp/sample.log | reports > dist/expected.out
{ head -n 11 hosts/cpp/sample.log; printf 1; tail -n +13 hosts/cpp/sample.log; } | reports | cmp dist/expected.out -

# A crash took the last digit of the last price, which was 150.59.
printf '0 0 Aoba USD/JPY 150 150\n0 0 Botan USD/JPY 150.10 150.5' | dist/feed 0 10 > dist/cut.out 2> dist/cut.err
grep -q '^1 USD has no rate' dist/cut.out
echo "line 2: the line is cut short" | diff - dist/cut.err

build load
dist/load

build backlog
dist/backlog
