#!/bin/sh
# Tests the output and exit codes of the built program, $PROGRAM. It runs in an empty folder.
set -eu

# Runs a command, saves what it prints in the files out and err, and checks its exit code.
expect_exit() {
  expected_code=$1
  shift
  code=0
  "$@" > out 2> err || code=$?
  if [ "$code" != "$expected_code" ]; then
    echo "$*: expected exit code $expected_code, but got $code: $(cat err)"
    exit 1
  fi
}

expect_text() {
  grep -qF -- "$2" "$1" || { echo "expected '$2' in $1, but got: $(cat "$1")"; exit 1; }
}

echo '{"type":"view","time":"2027-01-04T09:00:00Z","cookie":"c","page":"/"}' > in
expect_exit 0 "$PROGRAM" in
expect_text out '1 page view'

expect_exit 2 "$PROGRAM" missing
expect_text err 'no such file or folder'

expect_exit 0 "$PROGRAM" --help
expect_text out usage
expect_text out --merge-pages

# Dates are UTC's, whatever the machine's zone. Honolulu's would be the day before.
expect_exit 0 env TZ=Pacific/Honolulu "$PROGRAM" --by day in
expect_text out 2027-01-04
expect_exit 0 env TZ=Asia/Tokyo "$PROGRAM" --by day --zone Pacific/Honolulu in
expect_text out 2027-01-03

# Each of these runs a command whose output can't be written.
to_full_disk() { "$@" > /dev/full; }
to_closed_output() { "$@" >&-; }
to_closed_pipe() {
  # The pipe is first opened for reading too, so that opening it for writing doesn't wait.
  rm -f pipe && mkfifo pipe
  (exec 3<> pipe 4> pipe 3<&-; exec "$@" >&4)
}

# A short report is lost when it's flushed at the end, and a long one while it's being written.
seq 3000 | sed 's|.*|{"type":"view","time":"2027-01-04T09:00:00Z","cookie":"c&","page":"/&"}|' > long
for log in in long; do
  for format in '' --json '--by page' '--by day --json'; do
    expect_exit 3 to_full_disk "$PROGRAM" $format $log
    expect_text err 'visits: the output is incomplete: "standard output": the disk is full'

    expect_exit 3 to_closed_output "$PROGRAM" $format $log
    expect_text err 'visits: the output is incomplete'

    expect_exit 141 to_closed_pipe "$PROGRAM" $format $log
    [ ! -s err ] || { echo "expected no message for a closed pipe, but got: $(cat err)"; exit 1; }
  done
done

expect_exit 3 to_full_disk "$PROGRAM" --help
expect_exit 141 to_closed_pipe "$PROGRAM" --help
