# A backlog of edits meets edits and deletions from Ann's other device.
join ann
join ann/laptop
ann chatter 5
ann/laptop offline
ann/laptop edit #5 five from the laptop
ann/laptop edit #4 four from the laptop
ann/laptop edit #3 first try
ann/laptop edit #3 second try
ann/laptop delete #2
ann/laptop edit #1 one from the laptop
ann delete #1
ann edit #2 two from the phone
ann edit #4 four from the phone
ann edit #5 five from the phone
repeat ann/laptop ack
ann/laptop online
show ann/laptop
ann delete #4
show ann/laptop
ann/laptop read
wait 40
show ann/laptop
