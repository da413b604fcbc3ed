# Each unsend takes back one message, even among those with the same words.
join ann
join bob
ann offline
ann chatter 3
ann unsend
ann unsend
show ann
ann unsend
show ann
ann post ok
ann post ok
ann unsend
ann post ok
show ann
heal
show bob
