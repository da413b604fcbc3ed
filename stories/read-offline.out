ann/laptop: 1 unread (minimum) after #1, as of change 5
  #1 bob: one
  ~~~ gap: #2 to #4 not fetched ~~~
  #5 bob: five

ann: 1 unread (exact) after #4, as of change 5
  #1 bob: one
  #2 bob: chatter 1 of 3
  #3 bob: chatter 2 of 3
  #4 bob: chatter 3 of 3
  #5 bob: five

ann/laptop: 1 unread (exact) after #4, as of change 5
  #1 bob: one
  ~~~ gap: #2 to #4 not fetched ~~~
  #5 bob: five

