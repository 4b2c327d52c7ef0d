#!/bin/sh
# Runs the built program, $PROGRAM, with nowhere to print. Whatever it had to say, it has to
# complain, and exit with a code that can't be taken for an answer.
set -eu

expect_complaint() {
  code=0
  "$PROGRAM" "$@" 2> complaint || code=$?
  if [ "$code" != 101 ] || [ "$(wc -l < complaint)" != 1 ]; then
    echo "$*: exited with $code, and said: $(cat complaint)" >&2
    exit 1
  fi
}

expect_loss_is_noticed() {
  expect_complaint "$@" > /dev/full
  expect_complaint "$@" >&-
}

expect_loss_is_noticed --help

# The last tangle's answers are too long for any buffer.
for tangle in 0 T infinity "$(printf '1%0100000d' 0)"; do
  expect_loss_is_noticed show "$tangle" --steps 1
  expect_loss_is_noticed same "$tangle" "$tangle"
  expect_loss_is_noticed same "$tangle" TR
  expect_loss_is_noticed lead "$tangle" < /dev/null
done
