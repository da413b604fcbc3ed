ann/laptop: 2 unread (minimum), as of change 5
  ~~~ gap: #1 to #2 not fetched ~~~
  #3 bob: chatter 2 of 3
  #4 bob: chatter 3 of 3
  #5 ann: At noon

ann: 3 unread (exact), as of change 7
  #1 ann (edited): Lunch today?
  #2 bob: chatter 1 of 3
  #3 bob: chatter 2 of 3
  #4 bob: chatter 3 of 3
  #5 ann: At noon
  #6 ann: By the bridge

bob: 3 unread (exact), as of change 7
  #1 ann (edited): Lunch today?
  #2 bob: chatter 1 of 3
  #3 bob: chatter 2 of 3
  #4 bob: chatter 3 of 3
  #5 ann: At noon
  #6 ann: By the bridge

ann/laptop: 3 unread (exact), as of change 7
  #1 ann (edited): Lunch today?
  #2 bob: chatter 1 of 3
  #3 bob: chatter 2 of 3
  #4 bob: chatter 3 of 3
  #5 ann: At noon
  #6 ann: By the bridge

