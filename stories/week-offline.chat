# Bob misses a week of messages, and fills the hole as he scrolls.
page-size 3
join ann
join bob
ann post See you next week
bob read
bob offline
ann chatter 10
ann edit #1 See you in a week
ann edit #3 The key is under the mat
ann delete #4

note Bob is back, and gets only the newest page
bob online
show bob

note He follows a link to #3
bob jump #3
show bob

note He scrolls up, and the stretches join
bob scroll
bob scroll
show bob
