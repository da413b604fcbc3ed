ann/laptop: 0 unread (exact), as of change 2
  #1 ann (edited): Dinner at eight
  --- not yet confirmed ---
  editing #1
  editing #1
  ann: Bring wine

ann: 0 unread (exact), as of change 3
  #1 ann (edited): Dinner at eight
  #2 ann: Bring wine

ann/laptop (offline): 0 unread (exact), as of change 3
  #1 ann (edited): Dinner at eight
  #2 ann: Bring wine
  --- not yet confirmed ---
  ann: And bread
  ! edit of #1 turned down: Dinner at half past seven

ann/laptop (offline): 0 unread (exact), as of change 3
  #1 ann (edited): Dinner at eight
  #2 ann: Bring wine
  --- not yet confirmed ---
  ann: And bread
  editing #1

ann: 0 unread (exact), as of change 5
  #1 ann (edited): Dinner at nine
  #2 ann: Bring wine
  #3 ann: And bread

ann/laptop: 0 unread (exact), as of change 5
  #1 ann (edited): Dinner at nine
  #2 ann: Bring wine
  #3 ann: And bread

