server (crashed): 1 message, as of change 1
  #1 ann: one

bob: 1 unread (exact), as of change 1
  #1 ann: one

bob: 4 unread (minimum), as of change 6
  #1 ann: one
  ~~~ gap: #2 to #3 not fetched ~~~
  #4 ann: chatter 3 of 5
  #5 ann: chatter 4 of 5
  #6 ann: chatter 5 of 5

network at tick 22: 21 packets sent, 0 lost, 1 repeated, 0 delayed, 1 crash

network at tick 36: 22 packets sent, 0 lost, 1 repeated, 0 delayed, 1 crash

