# An edit stays pending until the phone shows that her laptop has deleted the message.
join ann
join ann/laptop
ann post Dinner at six
delay ann send
ann post hi
wait 25
lose ann push
ann/laptop delete #1
lose ann ack
ann edit #1 Dinner at seven
wait 3
ann offline
show ann server
ann online
show ann
