# Two of Ann's devices send the same word, and neither hears back.
join ann
join ann/laptop
lose ann/laptop send
ann/laptop post ok
lose ann ack
repeat ann send
ann post ok
show
ann/laptop crash
ann/laptop restart
wait 40
show ann ann/laptop server
