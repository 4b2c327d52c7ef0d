#!/bin/sh
# Leads sessions of the built program, $PROGRAM, at a real terminal, which cuts long lines short.
set -eu

if ! script --version 2> /dev/null | grep -q util-linux; then
  echo "it needs util-linux's script, to make a terminal" > "$SKIP_FILE"
  exit 0
fi

twists() { head -c "$1" /dev/zero | tr '\0' T; }

# Types the line $1, and then T and quit. The exit code has to be $2, and the last status $3.
expect_session() {
  printf '%s\nT\nquit\n' "$1" > typed
  code=0
  timeout 20 script -qec '"$PROGRAM" lead > out 2> complaints' /dev/null < typed > echoed || code=$?
  if [ "$code" != "$2" ] || [ "$(tail -n 1 out)" != "$3" ]; then
    echo "exited with $code, after: $(tail -n 1 out)" >&2
    exit 1
  fi
}

expect_refused() {
  expect_session "$1" 2 'Now 1: Ann, Cat, Ben, Dan. 2 moves to 0.'
  test "$(wc -l < out)" = 2
  test "$(wc -l < complaints)" = 1
  grep -q '^untangle: line 1: .*too long.*split.*pipe' complaints
}

expect_refused "$(twists 5000)"
expect_refused "$(twists 4095)"

# Every byte fills the terminal's buffer, even one that's no part of the request: a byte order mark,
# or a carriage return (typed after Ctrl-V) that the cut leaves at the end.
expect_refused "$(printf '\357\273\277')$(twists 5000)"
expect_refused "$(twists 4094)$(printf '\026\r')$(twists 900)"

# Ctrl-D sends a cut line on without ending it.
expect_refused "$(twists 5000)$(printf '\004')R"

expect_session "$(twists 4094)" 0 'Now 4095: Ann, Cat, Ben, Dan. 12284 moves to 0.'
test ! -s complaints
