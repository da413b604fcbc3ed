bob: 3 unread (minimum), as of change 51
  ~~~ gap: #1 to #48 not fetched ~~~
  #49 ann: chatter 49 of 52
  #50 ann: chatter 50 of 52
  #51 ann: last

