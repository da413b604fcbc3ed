# An unsend leaves her other device, and her turned-down edit, alone.
join ann
join ann/laptop
ann post Dinner at six
ann offline
ann/laptop offline
ann/laptop post Bring wine
ann/laptop post Bring your brother
ann/laptop edit #1 Dinner at seven
ann post Bring bread
ann edit #1 Dinner at eight
ann/laptop unsend
show
ann online
ann/laptop online
show ann/laptop
ann/laptop offline
ann/laptop post Oops
ann/laptop unsend
heal
show
