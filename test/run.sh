#!/bin/sh
# Runs the built program, $PROGRAM, with real inotify events, locks and signals.
set -eu

fail() { echo "$1"; cat log; exit 1; }

# Waits up to 5 s for a command to succeed. That's less than the program's polling interval.
eventually() {
  for _ in $(seq 100); do
    if "$@" 2> /dev/null; then return; fi
    sleep 0.05
  done
  fail "never true: $*"
}

start() {
  : > log
  # $pid is timeout's, which can't pass a SIGKILL on, so the program's own is noted too.
  timeout 120 sh -c 'echo $$ > program.pid; exec "$@"' sh \
    "$PROGRAM" --config net.json --drop "${1:-drop}" --plan "${2:-plan.txt}" \
    --plan-folder "${3:-.}" 2>> log &
  pid=$!
  eventually grep -q watching log
}

expect_exit() {
  code=0
  wait "$pid" || code=$?
  pid=
  [ "$code" = "$1" ] || fail "expected exit code $1, but got $code"
}

scaled() { printf 'time 2020-06-01T%s:00Z\nfoE 3.0\nfoF2 %s\nMUF %s\n' "$@"; }
is_planned() { grep -Eq "^23-24 +$1 +$2 " plan.txt; }

# As a function, it looks for the day's folder afresh at each try.
has_reason() { grep -q "$2" drop/rejected/*/"$1".sounding.reason; }

pid=
trap '[ -z "$pid" ] || kill "$pid"' EXIT
echo '{"max_rate_khz_per_minute": 100, "channels": [{"khz": 3815}, {"khz": 5357}, {"khz": 7195}]}' > net.json
mkdir drop
start

# A file may be written in place, renamed in or linked in.
scaled 09:00 6.0 9.0 > drop/a.sounding
eventually is_planned 7195 5357

scaled 09:15 7.501 5.0 > drop/b.part
mv drop/b.part drop/b.sounding
eventually grep -q 'rejected file="b.sounding"' log
eventually has_reason b '101 kHz/min'
is_planned 7195 5357 || fail "a rejected sounding changed the plan"

scaled 09:30 3.0 7.0 > c
ln c drop/c.sounding
eventually is_planned 5357 3815

# A named pipe doesn't hang it, and a name needn't be UTF-8.
mkfifo drop/pipe.sounding
scaled 09:45 3.0 5.0 > "$(printf 'drop/\377.sounding')"
eventually is_planned 3815 none

# It waits for the rest of a file, even one that's closed in the middle of a number.
printf 'time 2020-06-01T10:00:00Z\nfoE 3.0\nfoF2 3.0\nMUF 1' > drop/d.sounding
sleep 0.5
is_planned 3815 none || fail "half of a file was read"
printf '4.8\n' >> drop/d.sounding
eventually is_planned 7195 5357

# It waits for a writer that has its file open, even if the file looks whole.
exec 3> drop/e.sounding
scaled 10:15 3.0 5.0 >&3
sleep 0.5
is_planned 7195 5357 || fail "a file was taken from its writer"
exec 3>&-
eventually is_planned 3815 none

timeout 5 "$PROGRAM" --config net.json --drop drop --plan-folder . --plan other.txt 2> second || true
grep -q 'another replanner' second || fail "a second copy started"

kill "$pid"
expect_exit 0

# Another folder's replanner can't have the plan, even by a link, until the first is killed.
start
mkdir other links
ln -s ../plan.txt links/plan
scaled 10:30 3.0 9.0 > other/f.sounding
cp plan.txt before
code=0
timeout 5 "$PROGRAM" --config net.json --drop other --plan-folder . --plan links/plan 2> second || code=$?
[ "$code" = 1 ] && grep -q 'another replanner has the plan' second || fail "two had one plan"
cmp plan.txt before && [ "$(ls -A other)" = f.sounding ] || fail "the second one changed something"

kill -KILL "$(cat program.pid)"
expect_exit 137
start other links/plan
eventually is_planned 7195 5357
kill "$pid"
expect_exit 0

# The runtime's limits allow a link into the plan folder. One that leaves it is a bad option.
mkdir plans away
ln -s ../plans/plan links/in
ln -s ../away/plan plans/out
ln -s ../away plans/through
for path in away/plan plans/out plans/through/plan; do
  code=0
  timeout 5 "$PROGRAM" --config net.json --drop drop --plan-folder plans --plan $path 2> log || code=$?
  [ "$code" = 2 ] && [ -z "$(ls -A away)" ] || fail "$path wasn't refused"
done

start drop links/in plans
[ -f plans/plan ] || fail "the link wasn't followed"
kill "$pid"
expect_exit 0

start
mv drop gone
expect_exit 1
grep -q 'moved or removed' log || fail "it didn't say why it stopped"

# A new folder of the same name would be neither watched nor locked.
mkdir drop
start
rmdir drop
mkdir drop
expect_exit 1
grep -q 'moved or removed' log || fail "it didn't notice the new folder"
