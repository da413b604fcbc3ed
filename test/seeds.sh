#!/bin/sh
# A seed always gives the same run, so that a user can come back to one that she has noted.
set -e

"$PROGRAM" mix --seed 4 --phones 2 --devices 2 --steps 24 \
  --lose 0 --repeat 0 --delay 0 --script > out
diff - out <<END
seed 4
page-size 3
chance lose 0
chance repeat 0
chance delay 0
join ann
join ann/2
join bob
join bob/2
ann/2 post Sounds good (1)
ann/2 post Sounds good (2)
ann/2 post The train is canceled (3)
ann offline
bob offline
ann/2 post Running late (6)
ann offline
ann offline
wait 3
bob/2 post The train is canceled (10)
ann offline
ann/2 edit #4 Call me (12)
ann/2 offline
bob/2 jump #3
wait 8
bob/2 edit #5 It's raining again (16)
ann/2 delete #3
ann/2 offline
bob scroll
ann online
ann delete #2
ann post Call me (22)
ann/2 post Meet at the bridge (23)
bob post The train is canceled (24)
show
show network
END

"$PROGRAM" mix --seed 7 --phones 2 --steps 30 --page-size 2 --heal > out
diff - out <<END
ann (offline): 6 unread (minimum), as of change 13
  #1 bob (edited): Running late (13)
  #2 ann (edited): The train is canceled (17)
  #3 ann: It's raining again (7)
  #4 ann: It's raining again (15)
  #5 bob (edited): Sounds good (25)
  #6 bob: Running late (6)
  #7 bob: Running late (9)
  #8 bob: Bring a coat (10)
  #9 bob (edited): Sounds good (23)
  #10 ann: Call me (22)
  #11 bob: The train is canceled (21)
  #12 bob: On my way (24)
  #13 ann: Running late (26)
  #14 ann: It's raining again (28)
  --- not yet confirmed ---
  deleting #10

bob: 5 unread (minimum), as of change 20
  #1 bob (edited): Running late (13)
  ~~~ gap: #2 not fetched, 1 change waiting ~~~
  #3 ann: It's raining again (7)
  #4 ann: It's raining again (15)
  #5 bob (edited): Sounds good (25)
  #6 bob: Running late (6)
  #7 bob: Running late (9)
  #8 bob: Bring a coat (10)
  #9 bob (edited): Sounds good (23)
  #10 ann: Call me (22)
  #11 bob: The train is canceled (21)
  #12 bob: On my way (24)
  #13 ann: Running late (26)
  #14 ann: It's raining again (28)
  --- not yet confirmed ---
  editing #5
  bob: The train is canceled (27)

== The network heals, and everyone scrolls to the top

ann: 9 unread (exact), as of change 22
  #1 bob (edited): Running late (13)
  #2 ann (edited): The train is canceled (17)
  #3 ann: It's raining again (7)
  #4 ann: It's raining again (15)
  #5 bob (edited): Sounds good (25)
  #6 bob: Running late (6)
  #7 bob: Running late (9)
  #8 bob: Bring a coat (10)
  #9 bob (edited): Sounds good (23)
  #10 ann (deleted)
  #11 bob: The train is canceled (21)
  #12 bob: On my way (24)
  #13 ann: Running late (26)
  #14 ann: It's raining again (28)
  #15 bob: The train is canceled (27)

bob: 5 unread (exact), as of change 22
  #1 bob (edited): Running late (13)
  #2 ann (edited): The train is canceled (17)
  #3 ann: It's raining again (7)
  #4 ann: It's raining again (15)
  #5 bob (edited): Sounds good (25)
  #6 bob: Running late (6)
  #7 bob: Running late (9)
  #8 bob: Bring a coat (10)
  #9 bob (edited): Sounds good (23)
  #10 ann (deleted)
  #11 bob: The train is canceled (21)
  #12 bob: On my way (24)
  #13 ann: Running late (26)
  #14 ann: It's raining again (28)
  #15 bob: The train is canceled (27)

network at tick 52: 67 packets sent, 12 lost, 3 repeated, 6 delayed, 1 crash

END
