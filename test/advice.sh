#!/bin/sh
# Checks that the built program, $PROGRAM, advises an option just when a larger value is accepted.
# It finds that out by trying the value.
set -eu

# Whatever the options, this tangle has crossings and steps that aren't shown.
tangle=1000000

# Asks for it by the command or the session's line $1, with the other arguments as options.
ask() {
  request=$1
  shift
  case $request in
    command) "$PROGRAM" show $tangle "$@" ;;
    *) echo "$request" | "$PROGRAM" lead $tangle "$@" ;;
  esac
}

# With the option $2 at $3, the answer to $1 has to have the line $4.
expect_line() {
  ask "$1" "$2" "$3" > out
  is_advised=$(grep -qF -e "$2" out && echo yes || echo no)
  can_rise=$("$PROGRAM" show 0 "$2" $(($3 + 1)) > raised 2>&1 && echo yes || echo no)
  if [ "$is_advised" != "$can_rise" ] || ! grep -qxF "$4" out; then
    echo "$1 $2 $3: advised: $is_advised, can rise: $can_rise, wanted: $4" >&2
    exit 1
  fi
}

for request in command show; do
  expect_line $request --size 499 'The shaded box holds the tangle 999501. Use --size to see more of it.'
  expect_line $request --size 500 'The shaded box holds the tangle 999500.'
done

for request in command show plan; do
  expect_line $request --steps 999999 '(use --steps to see more)'
  expect_line $request --steps 1000000 '(no more steps can be listed)'
done
