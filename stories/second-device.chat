# Ann's laptop joins late, and her messages are still hers there.
join ann
join bob
ann post Lunch?
bob chatter 3
ann post At noon
join ann/laptop
show ann/laptop
ann/laptop post By the bridge
ann/laptop scroll
ann/laptop edit #1 Lunch today?
show
