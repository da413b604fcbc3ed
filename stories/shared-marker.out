ann: 1 unread (exact) after #2, as of change 3
  #1 bob: chatter 1 of 2
  #2 bob: chatter 2 of 2
  #3 bob: Still there?

ann/laptop: 1 unread (exact) after #2, as of change 3
  #1 bob: chatter 1 of 2
  #2 bob: chatter 2 of 2
  #3 bob: Still there?

bob: 0 unread (exact), as of change 3
  #1 bob: chatter 1 of 2
  #2 bob: chatter 2 of 2
  #3 bob: Still there?

ann: 1 unread (exact) after #2, as of change 3
  #1 bob: chatter 1 of 2
  #2 bob: chatter 2 of 2
  #3 bob: Still there?

ann: 0 unread (exact) after #3, as of change 3
  #1 bob: chatter 1 of 2
  #2 bob: chatter 2 of 2
  #3 bob: Still there?

ann/tablet: 0 unread (exact) after #3, as of change 3
  #1 bob: chatter 1 of 2
  #2 bob: chatter 2 of 2
  #3 bob: Still there?

