# Ann edits one message on two devices. The laptop is too late, and keeps her words.
join ann
join ann/laptop
ann post Dinner at six
ann/laptop offline
ann/laptop edit #1 Dinner at seven
ann/laptop edit #1 Dinner at half past seven
ann/laptop post Bring wine
ann edit #1 Dinner at eight
lose ann/laptop ack
ann/laptop online
show ann/laptop
wait 5
ann/laptop crash
ann/laptop restart
ann/laptop offline
ann/laptop post And bread
show
ann/laptop edit #1 Dinner at nine
show ann/laptop
heal
show
