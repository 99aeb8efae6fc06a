#!/bin/sh
# Runs real threads on the real clock. The benchmark fails if the uplink passes its ceiling.
set -e
work=$(mktemp -d)
trap 'rm -r "$work"' EXIT
stet build bench/main.stet -o "$work/bench"
stet build bench/release_day.stet -o "$work/release_day"
stet build bench/guarantee.stet -o "$work/guarantee"
stet build bench/busy_threads.stet -o "$work/busy_threads"
stet build demo/main.stet -o "$work/demo"

# The most threads that a program can have, on a small tree and on one of 100,000 shows. A lost wake
# would leave the uplink idle, so it also has to be at least half used.
for shows in 10 100000; do
  "$work/bench" 256 "$shows" 20000000 > "$work/report"
  cat "$work/report"
  grep -Eq ' ([5-9][0-9]|100)% of the allowance' "$work/report"
done

# The same, where all of the threads or half of them take what's there without waiting.
for calls in takes mixed; do
  "$work/bench" 256 100000 20000000 "$calls" > "$work/report"
  cat "$work/report"
  grep -Eq ' ([5-9][0-9]|100)% of the allowance' "$work/report"
done

# These rates are fast enough for loans, and slow enough that the loans are recalled. Each of
# 16 threads goes round several shows, and so has several loans.
for rate in 5000000000 50000000000; do
  "$work/bench" 256 100 "$rate" late
  "$work/bench" 16 100 "$rate" late
  "$work/bench" 256 100 "$rate"
  "$work/bench" 16 100 "$rate" late mixed
done

# The whole release day's 5 million grants, and a full uplink.
for turns in "" late; do
  "$work/release_day" 0 $turns
  "$work/release_day" 1 $turns > "$work/report"
  cat "$work/report"
  grep -Eq ' ([5-9][0-9]|100)\.[0-9]% of the allowance' "$work/report"
done

# A new plan each second, on a full uplink of 10 Gbit/s.
for turns in "" late; do
  "$work/release_day" 10 $turns changing > "$work/report"
  cat "$work/report"
  grep -Eq ' ([5-9][0-9]|100)\.[0-9]% of the allowance' "$work/report"
done

# A large show beside 200 small ones. Its senders and its burst are enough for a delay of 12 ms.
"$work/guarantee" 120 56 64000 > "$work/report"
cat "$work/report"
grep -Eq '^(9[0-9]|10[0-9])% of its guarantee' "$work/report"

# No take lasts as long as a second while other threads compute for five.
"$work/busy_threads" > "$work/report"
cat "$work/report"
grep -Eq '^[0-9]{1,3} ms' "$work/report"

"$work/demo" > "$work/report"
cat "$work/report"
test "$(grep -Ec 'threads +[1-9][0-9]*\.[0-9] MB/s' "$work/report")" = 4
