#!/bin/sh
# A phone's work for a reply mustn't grow with its outbox. Each run here needs about two seconds, and
# would need minutes if it did. The limit is on CPU time, so a busy machine doesn't trip it.
ulimit -t 20
status=0

# Plays the script on standard input, heals, and checks how many changes the server carried out.
drains() {
  { printf 'join ann\njoin bob\n'; cat; printf 'heal\njoin cy\nshow cy\n'; } | "$PROGRAM" run > out
  grep -q "as of change $2\$" out || { echo "didn't drain: $1"; status=1; }
}

drains "posts made offline" 1000000 <<END
ann offline
ann chatter 1000000
END

exit $status
