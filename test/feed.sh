#!/bin/sh
# Tests the feed program. It runs in the package's folder, and stops at the first failure.
set -eu

lib=dist/feed_c
. test/cpp/build.sh
build hosts/cpp/feed.cpp

log=hosts/cpp/sample.log
sample_reports=test/cpp/sample.out
sample_warning="line 11: the stamp is too far ahead of the feed's clock"
out=$lib/out err=$lib/err status=$lib/status

# Every check goes through this. It compares a file with the text on standard input.
expect() {
  diff - "$1" >&2 || { echo "feed.sh: failed: $testing" >&2; exit 1; }
}

# Runs the feed, and keeps its warnings and its exit status.
run() {
  code=0
  dist/feed "$@" 2> $err || code=$?
  echo $code > $status
}

# Runs a feed that has to succeed. Only its first lines are kept, so that a runaway one can't fill
# the disk.
replay() {
  run "$@" | head -n 100 > $out
  echo 0 | expect $status
}

replay_sample_minute() { replay 1799283300 60; }

# Narrows the kept reports to what a command prints of them.
keep() {
  "$@" < $out > $lib/kept
  mv $lib/kept $out
}

the_sample_gives_its_reports() {
  replay_sample_minute < $log
  expect $out < $sample_reports
  echo "$sample_warning" | expect $err
}

a_placeholder_is_refused_with_a_warning() {
  { cat $log; echo "1799283346040 1799283346000 Aoba USD/JPY 0.0001 150.02"; } | replay_sample_minute
  expect $out < $sample_reports
  printf '%s\n' "$sample_warning" "line 26: the spread is too wide" | expect $err
}

the_widest_spread_is_one_percent() {
  printf '0 0 Aoba USD/THB 149.25 %s\n' 150.75 150.750000001 | replay 0 60
  echo "line 2: the spread is too wide" | expect $err
}

a_euro_that_is_quoted_per_100_has_no_rate() {
  for bank in Aoba Botan; do
    printf "0 0 $bank %s\n" 'USD/JPY 150 150' 'EUR/USD 1.08 1.08' 'EUR/JPY 16200 16200'
  done | replay 0 30
  keep sed '/^    without/d'
  keep sed -n 2,6p
  expect $out <<END
1 USD = 150.00 JPY
  direct USD/JPY: 100.00% covered
1 EUR has no rate: its routes disagree
  direct EUR/JPY: 100.00% covered
  cross EUR/USD USD/JPY: 100.00% covered
END
}

a_dollar_that_rounds_to_zero_has_no_rate() {
  printf '500 500 %s USD/JPY 0.001 0.001\n' Aoba Botan | replay 0 30
  keep sed -n 2,4p
  expect $out <<END
1 USD has no rate: it doesn't fit its unit and places
  direct USD/JPY: 98.33% covered
    without Aoba on USD/JPY: stale 0.5s, stray 0s
END
}

# Each period up to the last quote still gets a report.
an_unreadable_line_is_skipped() {
  printf 'nonsense\n130000 130000 Aoba USD/JPY 150 150\n' | run 0 60 > $out
  echo 0 | expect $status
  echo "line 1: that isn't a quote" | expect $err
  keep sed -n '/^1 USD/p'
  printf '1 USD has no rate: too little coverage\n%.0s' 1 2 3 | expect $out
}

# A crash took the last digit of the last price, which was 150.59.
a_line_with_no_newline_is_skipped() {
  printf '0 0 Aoba USD/JPY 150 150\n0 0 Botan USD/JPY 150.10 150.5' | replay 0 10
  echo "line 2: the line is cut short" | expect $err
  keep sed -n '/^1 USD/p'
  echo "1 USD has no rate: too little coverage" | expect $out
}

# The line that a restart joins to it doesn't count either.
a_line_that_is_cut_anywhere_counts_for_nothing() {
  for n in 2 12 24; do
    line=$(sed -n "${n}p" $log)
    head -n $((n - 1)) $log | replay_sample_minute
    cp $out $lib/ended
    sed "$n,$((n + 1))d" $log | replay_sample_minute
    cp $out $lib/restarted

    for size in $(seq ${#line}); do
      testing="the log ends $size bytes into line $n"
      { head -n $((n - 1)) $log; printf %s "$line" | head -c "$size"; } > $lib/torn
      replay_sample_minute < $lib/torn
      expect $out < $lib/ended

      testing="the log goes on $size bytes into line $n"
      tail -n +$((n + 1)) $log >> $lib/torn
      replay_sample_minute < $lib/torn
      expect $out < $lib/restarted
    done
  done
}

# That's so whatever the reason, and whenever it says it arrived.
a_refused_quote_changes_no_report() {
  for time in 0 1799283362000 253402300000000; do
    for quote in "$time Daiko USD/JPY 150 150" "$time Aoba JPY/USD 150 150" "$time Aoba USD/JPY 0 150" \
      "$time Aoba USD/JPY 151 150" "$time Aoba USD/JPY 100 150" "1799283320000 Aoba USD/JPY 150 150"; do
      testing="the log has $time $quote"
      { head -n 11 $log; echo "$time $quote"; tail -n +12 $log; } | replay_sample_minute
      expect $out < $sample_reports
    done
  done
}

bad_arguments_give_only_the_usage() {
  for arguments in "" "0 0"; do
    run $arguments < /dev/null > $out
    echo 2 | expect $status
    expect $out < /dev/null
    echo "usage: feed START_SECONDS PERIOD_SECONDS < LOG" | expect $err
  done
}

# The last run exited with 1, and its last words say why.
expect_gave_up() {
  echo 1 | expect $status
  tail -n 1 $err > $lib/why
  echo "feed: $1" | expect $lib/why
}

a_feed_that_cannot_finish_says_why() {
  run 1799283300 60 < $log >&-
  expect_gave_up "can't write a report"
  if [ -e /dev/full ]; then
    run 1799283300 60 < $log > /dev/full
    expect_gave_up "can't write a report"
  fi

  run 253402300800 253402300800 < /dev/null
  expect_gave_up "a time is out of range"
}

# It isn't taken for one in which the banks went silent.
an_unreadable_log_gives_no_report() {
  run 1799283300 60 < hosts > $out
  expect_gave_up "can't read the log"
  expect $out < /dev/null
}

for testing in \
  the_sample_gives_its_reports \
  a_placeholder_is_refused_with_a_warning \
  the_widest_spread_is_one_percent \
  a_euro_that_is_quoted_per_100_has_no_rate \
  a_dollar_that_rounds_to_zero_has_no_rate \
  an_unreadable_line_is_skipped \
  a_line_with_no_newline_is_skipped \
  a_line_that_is_cut_anywhere_counts_for_nothing \
  a_refused_quote_changes_no_report \
  bad_arguments_give_only_the_usage \
  a_feed_that_cannot_finish_says_why \
  an_unreadable_log_gives_no_report
do
  $testing
done

echo "The feed tests passed."
