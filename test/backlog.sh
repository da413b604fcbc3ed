#!/bin/sh
# A phone's work for a reply mustn't grow with its outbox. Each run here needs a few seconds, and
# would need far more if it did. The limit is on CPU time, so a busy machine doesn't trip it.
ulimit -t 20
status=0

# Plays the script on standard input, heals, and checks how many changes the server carried out.
drains() {
  { printf 'join ann\njoin bob\n'; cat; printf 'heal\njoin cy\nshow cy\n'; } | "$PROGRAM" run > out
  grep -q "as of change $2\$" out || { echo "didn't drain: $1"; status=1; }
}

drains "posts made offline" 1000000 <<END
ann offline
ann chatter 1000000
END

drains "edits and deletions made while the server was down" 1200000 <<END
ann chatter 400000
server crash
$(seq 400000 | sed 's/.*/ann edit #& again/')
$(seq 400000 | sed 's/.*/ann delete #&/')
END

drains "two backlogs at once, on a bad network" 1000000 <<END
chance lose 100
ann chatter 500000
bob chatter 500000
chance lose 30
chance repeat 30
chance delay 30
wait 30000
END

drains "edits and deletions whose sends and answers are often late" 1200000 <<END
ann chatter 400000
ann offline
$(seq 400000 | sed 's/.*/ann edit #& again\nann delete #&/')
chance lose 30
chance repeat 30
chance delay 30
ann online
wait 100000
END

drains "a backlog that's stuck while pushes keep coming" 400000 <<END
ann offline
ann chatter 200000
$(seq 50000 | sed 's/.*/lose ann send/')
ann online
bob chatter 200000
END

drains "edits that are all turned down, and then a read for each" 600000 <<END
join ann/laptop
ann chatter 300000
ann/laptop offline
$(seq 300000 | sed 's/.*/ann\/laptop edit #& mine/')
$(seq 300000 | sed 's/.*/ann edit #& no, mine/')
heal
$(seq 300000 | sed 's/.*/ann\/laptop read/')
END

drains "a backlog that's stuck while her other device posts and reads" 400000 <<END
join ann/laptop
ann offline
ann chatter 200000
$(seq 100000 | sed 's/.*/lose ann send/')
ann online
$(seq 200000 | sed 's/.*/ann\/laptop post hi\nann\/laptop read/')
END

drains "a backlog that's taken back message by message" 1 <<END
ann offline
ann chatter 1000001
$(seq 1000000 | sed 's/.*/ann unsend/')
END

drains "a backlog that's taken back from behind as many edits, as she goes on writing" 400001 <<END
ann post hi
ann offline
ann chatter 400000
$(seq 400000 | sed 's/.*/ann edit #1 again/')
$(seq 400000 | sed 's/.*/ann post oops\nann unsend\nann unsend/')
END

drains "a backlog that's taken back while its first batch is retried" 200050 <<END
server crash
ann chatter 50
$(seq 200000 | sed 's/.*/ann post oops\nann unsend\nann post fine/')
END

exit $status
