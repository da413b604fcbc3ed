# The page for a forgotten jump arrives late, and splits a gap whose messages have changed.
page-size 2
join ann
ann chatter 7
join bob
delay bob page
bob jump #2
bob crash
bob restart
ann edit #2 first try
ann edit #2 better
ann delete #3
show bob
wait 25
show bob
bob scroll
show bob
bob scroll
show bob
