#!/bin/sh
# Starts the built program, PROGRAM, with the command lines that end it before the game begins.

fail() {
  echo "$1" >&2
  cat stdout stderr >&2
  exit 1
}

expect_refused() {
  "$PROGRAM" "$1" >stdout 2>stderr
  [ $? -eq 2 ] || fail "carnival $1 didn't end with status 2"
  grep -qF "$2" stderr || fail "carnival $1 wasn't refused with: $2"
}

expect_refused x "CARNIVAL has to be an integer"
expect_refused 4294967296 "CARNIVAL must be from 0 to 4294967295"
expect_refused -1 "CARNIVAL must be from 0 to 4294967295"

"$PROGRAM" --help >stdout 2>stderr || fail "--help didn't end with status 0"
[ "$(head -n 1 stdout)" = "usage: describe-your-friend [CARNIVAL]" ] ||
  fail "--help didn't print the usage first"
