ann: 0 unread (exact), as of change 0
  --- not yet confirmed ---
  ann: ok

ann/laptop: 0 unread (exact), as of change 1
  #1 ann: ok
  --- not yet confirmed ---
  ann: ok

ann: 0 unread (exact), as of change 2
  #1 ann: ok
  #2 ann: ok

ann/laptop: 0 unread (exact), as of change 2
  #1 ann: ok
  #2 ann: ok

server: 2 messages, as of change 2
  #1 ann: ok
  #2 ann: ok

