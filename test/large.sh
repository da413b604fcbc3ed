#!/bin/sh
# Runs long conversations through the built program.
set -e

# A phone misses a million messages, and hears of an edit in the middle of the hole.
"$PROGRAM" run > out <<END
join ann
join bob
bob offline
ann chatter 1000000
ann edit #500000 found it
bob online
bob jump #500000
show bob
END
diff - out <<END
bob: 6 unread (minimum), as of change 1000001
  ~~~ gap: #1 to #499999 not fetched ~~~
  #500000 ann (edited): found it
  #500001 ann: chatter 500001 of 1000000
  #500002 ann: chatter 500002 of 1000000
  ~~~ gap: #500003 to #999997 not fetched ~~~
  #999998 ann: chatter 999998 of 1000000
  #999999 ann: chatter 999999 of 1000000
  #1000000 ann: chatter 1000000 of 1000000

END

# With several devices each, they end with the server's messages, above any turned-down edits.
"$PROGRAM" mix --steps 50000 --devices 3 --heal --script | grep -v -e '^show' -e '^note' > script
for name in server ann/3 bob cy/2; do
  { cat script; echo "show $name"; } | "$PROGRAM" run | tail -n +2 | grep -v '^  !' | cksum
done > sums
test "$(sort -u sums | wc -l)" -eq 1
test "$(head -n 1 sums | cut -d ' ' -f 2)" -gt 100000

# After a long mix has healed, every phone shows what the server has.
"$PROGRAM" mix --steps 100000 --heal --script | grep -v -e '^show' -e '^note' > script
for name in server ann bob cy; do
  { cat script; echo "show $name"; } | "$PROGRAM" run > "$name.shown"
  tail -n +2 "$name.shown" > "$name"
  cmp server "$name"
done
test "$(wc -l < server)" -gt 10000

# They could all be cut short alike, so count the lines against the server's heading.
test "$(grep -c '^  #' server)" -eq "$(head -n 1 server.shown | cut -d ' ' -f 2 | tr -d ,)"
