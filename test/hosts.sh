#!/bin/sh
# Builds the library for C++, and runs its callers there. It runs in the package's folder.
set -eu

lib=dist/c
. test/cpp/build.sh

build test/cpp/header.cpp
dist/header

build hosts/cpp/feed.cpp
dist/feed 1799283300 60 < hosts/cpp/sample.log > dist/sample.out 2> dist/sample.err
diff test/cpp/sample.out dist/sample.out
echo "line 11: the stamp is too far ahead of the feed's clock" | diff - dist/sample.err

# A placeholder is refused with a warning, and changes no report.
{ cat hosts/cpp/sample.log; echo "1799283346040 1799283346000 Aoba USD/JPY 0.0001 150.02"; } |
  dist/feed 1799283300 60 > dist/wide.out 2> dist/wide.err
diff test/cpp/sample.out dist/wide.out
{ cat dist/sample.err; echo "line 26: the spread is too wide"; } | diff - dist/wide.err

# The feed's limit is exactly 1%.
printf '0 0 Aoba USD/THB 149.25 150.75\n0 0 Aoba USD/THB 149.25 150.750000001\n' |
  dist/feed 0 60 > /dev/null 2> dist/limit.err
echo "line 2: the spread is too wide" | diff - dist/limit.err

# The euro's direct quotes are per 100.
for bank in Aoba Botan; do
  printf "0 0 $bank %s\n" 'USD/JPY 150 150' 'EUR/USD 1.08 1.08' 'EUR/JPY 16200 16200'
done | dist/feed 0 30 > dist/unit.out
grep -v '^    without' dist/unit.out | sed -n 2,6p > dist/unit.lines
diff - dist/unit.lines <<END
1 USD = 150.00 JPY
  direct USD/JPY: 100.00% covered
1 EUR has no rate: its routes disagree
  direct EUR/JPY: 100.00% covered
  cross EUR/USD USD/JPY: 100.00% covered
END

# The dollar rounds to zero.
printf '500 500 %s USD/JPY 0.001 0.001\n' Aoba Botan | dist/feed 0 30 | sed -n 2,4p > dist/tiny.lines
diff - dist/tiny.lines <<END
1 USD has no rate: it doesn't fit its unit and places
  direct USD/JPY: 98.33% covered
    without Aoba on USD/JPY: stale 0.5s, stray 0s
END

# With no arguments, or a period of 0, it only says how it's used.
for arguments in "" "0 0"; do
  status=0
  dist/feed $arguments < /dev/null > dist/usage.out 2> dist/usage.err || status=$?
  test $status = 2
  test ! -s dist/usage.out
  echo "usage: feed START_SECONDS PERIOD_SECONDS < LOG" | diff - dist/usage.err
done

# A line that can't be read is skipped, and each period up to the last quote gets a report.
printf 'nonsense\n130000 130000 Aoba USD/JPY 150 150\n' | dist/feed 0 60 > dist/quiet.out 2> dist/quiet.err
echo "line 1: that isn't a quote" | diff - dist/quiet.err
test "$(grep -c '^1 USD has no rate' dist/quiet.out)" = 3

# Prints the start of what the feed reports, so that a runaway one can't fill the disk.
reports() { dist/feed 1799283300 60 2> /dev/null | head -n 100; }

failures=0
fail() { echo "The reports changed: $1"; failures=$((failures + 1)); }

# Wherever a crash cuts a line, it counts for nothing. Nor does the line that a restart joins to it.
log=hosts/cpp/sample.log
for n in 2 12 24; do
  line=$(sed -n "${n}p" $log)
  head -n $((n - 1)) $log | reports > dist/ended.out
  sed "$n,$((n + 1))d" $log | reports > dist/restarted.out
  for size in $(seq ${#line}); do
    { head -n $((n - 1)) $log; printf %s "$line" | head -c "$size"; } > dist/torn.log
    reports < dist/torn.log | cmp -s dist/ended.out - || fail "the log ends $size bytes into line $n"
    tail -n +$((n + 1)) $log >> dist/torn.log
    reports < dist/torn.log | cmp -s dist/restarted.out - || fail "the log goes on $size bytes into line $n"
  done
done

# A quote that's refused changes no report, whatever the reason, and whenever it says it arrived.
for time in 0 1799283362000 253402300000000; do
  for quote in "$time Daiko USD/JPY 150 150" "$time Aoba JPY/USD 150 150" "$time Aoba USD/JPY 0 150" \
    "$time Aoba USD/JPY 151 150" "$time Aoba USD/JPY 100 150" "1799283320000 Aoba USD/JPY 150 150"; do
    { head -n 11 $log; echo "$time $quote"; tail -n +12 $log; } | reports | cmp -s test/cpp/sample.out - ||
      fail "the log has $time $quote"
  done
done

test $failures = 0

# A crash took the last digit of the last price, which was 150.59.
printf '0 0 Aoba USD/JPY 150 150\n0 0 Botan USD/JPY 150.10 150.5' | dist/feed 0 10 > dist/cut.out 2> dist/cut.err
grep -q '^1 USD has no rate' dist/cut.out
echo "line 2: the line is cut short" | diff - dist/cut.err

# A feed that can't finish says why, and exits with 1.
gives_up() {
  why=$1
  shift
  status=0
  dist/feed "$@" 2> dist/gave_up.err || status=$?
  test "$status $(tail -n 1 dist/gave_up.err)" = "1 feed: $why" || { echo "It didn't say: $why" >&2; exit 1; }
}

gives_up "can't write a report" 1799283300 60 < $log >&-
if [ -e /dev/full ]; then gives_up "can't write a report" 1799283300 60 < $log > /dev/full; fi
gives_up "a time is out of range" 253402300800 253402300800 < /dev/null

# A log that can't be read isn't one in which the banks went silent.
gives_up "can't read the log" 1799283300 60 < hosts > dist/unread.out
test ! -s dist/unread.out

build test/cpp/load.cpp
dist/load

build test/cpp/backlog.cpp
dist/backlog

build test/cpp/month.cpp
dist/month
