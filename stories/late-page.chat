# A page with old text arrives after an edit and a deletion.
page-size 2
join ann
ann post Dinner is at six
ann post My password is hunter2
ann chatter 2
join bob

# The crash makes Bob's phone forget to ask again, so the late page is the only one that comes.
delay bob page
bob scroll
bob crash
bob restart
ann edit #1 Dinner is at seven
ann delete #2

note The changes have arrived, and the page hasn't
show bob

note The page arrives, with the old text in it
wait 30
show bob
