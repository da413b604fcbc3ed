ann (offline): 1 unread (exact), as of change 1
  #1 bob: Are you in for Friday?
  --- not yet confirmed ---
  ann: Yes, at seven

ann: 1 unread (exact), as of change 2
  #1 bob: Are you in for Friday?
  #2 ann: Yes, at seven

bob: 1 unread (exact), as of change 2
  #1 bob: Are you in for Friday?
  #2 ann: Yes, at seven

server: 2 messages, as of change 2
  #1 bob: Are you in for Friday?
  #2 ann: Yes, at seven

