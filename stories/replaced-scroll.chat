# A jump replaces a scroll that's still waiting, and a crash forgets one.
page-size 1
join ann
ann chatter 4
join bob
bob offline
bob scroll
bob jump #4
bob online
show bob
bob offline
bob scroll
bob jump #1
bob online
show bob
lose bob page
bob scroll
bob crash
bob restart
wait 10
show bob
