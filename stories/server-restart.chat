# A restarted server pushes nothing to Bob until it hears from him, so he gets a gap.
join ann
join bob
ann post one
server crash
show server
server restart
repeat ann send
ann chatter 5
wait 11
show bob
wait 1
show bob network
heal
show network
