# What Ann reads on one device is read on the others, despite a lost push and a crash.
join ann
join ann/laptop
join bob
bob chatter 2
ann read
bob post Still there?
show
lose ann push
ann/laptop read
show ann
wait 20
show ann
server crash
server restart
join ann/tablet
show ann/tablet
