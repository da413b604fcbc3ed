ann (offline): 0 unread (exact), as of change 2
  #1 ann: chatter 1 of 2
  #2 ann: chatter 2 of 2
  --- not yet confirmed ---
  editing #1
  deleting #1
  editing #2

ann/laptop: 0 unread (exact), as of change 3
  #1 ann (edited): from the laptop
  #2 ann: chatter 2 of 2

ann: 0 unread (exact), as of change 5
  #1 ann (deleted)
  #2 ann (edited): still here

ann/laptop: 0 unread (exact), as of change 5
  #1 ann (deleted)
  #2 ann (edited): still here

