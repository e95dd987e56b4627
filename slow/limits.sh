#!/bin/sh
# Runs the built program, $PROGRAM, on both sides of the limit on exact work. It takes a few minutes.
set -eu

expect_exit() {
  expected_code=$1
  shift
  code=0
  timeout 300 "$PROGRAM" "$@" > /dev/null || code=$?
  [ "$code" = "$expected_code" ] || { echo "expected exit code $expected_code, but got $code"; exit 1; }
}

# These are the sizes that README.md gives.
expect_exit 0 '******' 150000 -l 1 -b 1%
expect_exit 3 '******' 200000 -l 1 -b 1%
expect_exit 0 '******' 130000 -l 1 -b 0.1%
expect_exit 3 '******' 150000 -l 1 -b 0.1%
expect_exit 0 '******' 20000 -l 1 -b 1% -c 0O,1I,MN,FS,BDPTV
expect_exit 3 '******' 30000 -l 1 -b 1% -c 0O,1I,MN,FS,BDPTV
expect_exit 0 '******' 15000 -l 1 -b 0.1% -c 0O,1I,MN,FS,BDPTV
expect_exit 3 '******' 20000 -l 1 -b 0.1% -c 0O,1I,MN,FS,BDPTV

# Two live codes are too much work as well, if the budget or the template is long enough.
expect_exit 3 '*' 2 -l 1 -a 01 -b "0.$(printf '%0100000d' 1)%"
expect_exit 3 "$(printf '%010000d' 0 | tr 0 '*')" 2 -l 1 -b 1% -c AB

# Bounds answer that template. Their search has a limit too.
expect_exit 0 "$(printf '%010000d' 0 | tr 0 '*')" 2 -l 1 -b 1% -c AB --bounds
expect_exit 3 '*' 2 -l 1 -a 01 -b "0.$(printf '%020000d' 1)%" --bounds
