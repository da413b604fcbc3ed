bob: 2 unread (minimum), as of change 10
  ~~~ gap: #1 to #5 not fetched, 2 changes waiting ~~~
  #6 ann: chatter 6 of 7
  #7 ann: chatter 7 of 7

bob: 3 unread (minimum), as of change 10
  ~~~ gap: #1 not fetched ~~~
  #2 ann (edited): better
  #3 ann (deleted)
  ~~~ gap: #4 to #5 not fetched ~~~
  #6 ann: chatter 6 of 7
  #7 ann: chatter 7 of 7

bob: 5 unread (minimum), as of change 10
  ~~~ gap: #1 not fetched ~~~
  #2 ann (edited): better
  #3 ann (deleted)
  #4 ann: chatter 4 of 7
  #5 ann: chatter 5 of 7
  #6 ann: chatter 6 of 7
  #7 ann: chatter 7 of 7

bob: 6 unread (exact), as of change 10
  #1 ann: chatter 1 of 7
  #2 ann (edited): better
  #3 ann (deleted)
  #4 ann: chatter 4 of 7
  #5 ann: chatter 5 of 7
  #6 ann: chatter 6 of 7
  #7 ann: chatter 7 of 7

