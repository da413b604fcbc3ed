ann (offline): 0 unread (exact), as of change 0
  --- not yet confirmed ---
  ann: chatter 1 of 3

ann (offline): 0 unread (exact), as of change 0

ann (offline): 0 unread (exact), as of change 0
  --- not yet confirmed ---
  ann: ok
  ann: ok

bob: 2 unread (exact), as of change 2
  #1 ann: ok
  #2 ann: ok

