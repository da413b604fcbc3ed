ann (offline): 0 unread (exact), as of change 1
  #1 ann: Dinner at six
  --- not yet confirmed ---
  ann: Bring bread
  editing #1

ann/laptop (offline): 0 unread (exact), as of change 1
  #1 ann: Dinner at six
  --- not yet confirmed ---
  ann: Bring wine
  editing #1

ann/laptop: 0 unread (exact), as of change 4
  #1 ann (edited): Dinner at eight
  #2 ann: Bring bread
  #3 ann: Bring wine
  ! edit of #1 turned down: Dinner at seven

ann: 0 unread (exact), as of change 4
  #1 ann (edited): Dinner at eight
  #2 ann: Bring bread
  #3 ann: Bring wine

ann/laptop: 0 unread (exact), as of change 4
  #1 ann (edited): Dinner at eight
  #2 ann: Bring bread
  #3 ann: Bring wine
  ! edit of #1 turned down: Dinner at seven

