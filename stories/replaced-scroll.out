bob: 1 unread (minimum), as of change 4
  ~~~ gap: #1 to #3 not fetched ~~~
  #4 ann: chatter 4 of 4

bob: 2 unread (minimum), as of change 4
  #1 ann: chatter 1 of 4
  ~~~ gap: #2 to #3 not fetched ~~~
  #4 ann: chatter 4 of 4

bob: 2 unread (minimum), as of change 4
  #1 ann: chatter 1 of 4
  ~~~ gap: #2 to #3 not fetched ~~~
  #4 ann: chatter 4 of 4

