ann (offline): 0 unread (exact), as of change 2
  #1 ann: chatter 1 of 2
  #2 ann: chatter 2 of 2
  --- not yet confirmed ---
  editing #1
  deleting #2
  editing #1

ann (crashed): 0 unread (exact), as of change 2
  #1 ann: chatter 1 of 2
  #2 ann: chatter 2 of 2
  --- not yet confirmed ---
  editing #1
  deleting #2
  editing #1
  ann: Still here

ann: 0 unread (exact), as of change 6
  #1 ann (edited): second try
  #2 ann (deleted)
  #3 ann: Still here

bob: 2 unread (exact), as of change 6
  #1 ann (edited): second try
  #2 ann (deleted)
  #3 ann: Still here

