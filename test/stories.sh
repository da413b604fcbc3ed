#!/bin/sh
# Plays each story through the built program, and compares what it prints with the story's .out.
set -e

stories=$(dirname "$0")/../stories
for story in "$stories"/*.chat; do
  "$PROGRAM" run "$story" > out
  diff "${story%.chat}.out" out
done
