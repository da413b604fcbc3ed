# An edit stays pending, through a crash, until the phone shows it.
join ann
ann post Dinner at six
delay ann send
ann post hi
wait 26
lose ann ack
ann edit #1 Dinner at seven
wait 3
ann crash
show ann server
heal
show ann
