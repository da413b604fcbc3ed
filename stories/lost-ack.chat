# Ann's message reaches the server, but she doesn't hear so.
join ann
join bob
lose ann ack
repeat ann send
ann post Are you there?

note Bob has the message, and Ann's phone is still waiting
show

note After a crash, a retry and a repeated packet, there's still one copy
ann crash
ann restart
wait 30
show ann bob server
