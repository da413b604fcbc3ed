# The answer to a late send arrives after a deletion whose own answer was lost.
join ann
ann post secret
delay ann send
ann post hi
wait 26
lose ann ack
ann delete #1
wait 3
ann offline
show ann server
ann online
show ann
