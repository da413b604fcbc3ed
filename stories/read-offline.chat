# Ann reads on two devices while both are offline, and the furthest marker wins.
page-size 1
join ann
join ann/laptop
join bob
bob post one
ann/laptop offline
ann/laptop read
bob chatter 3
ann offline
ann read
ann crash
bob post five
ann/laptop online
show ann/laptop
heal
show ann ann/laptop
