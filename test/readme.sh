#!/bin/sh
# Plays the script in README.md, and compares what it prints with the output that's shown there.
set -e

readme=$(dirname "$0")/../README.md
sed -n "/<<'END'\$/,/^END\$/p" "$readme" | sed '1d;$d' | "$PROGRAM" run > out
test -s out
sed -n '/^```text$/,/^```$/p' "$readme" | sed '1d;$d' | diff - out
