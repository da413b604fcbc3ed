ann (crashed): 0 unread (minimum), as of change 2
  #1 ann: Dinner at six
  #2 ann: hi
  --- not yet confirmed ---
  editing #1

server: 2 messages, as of change 3
  #1 ann (edited): Dinner at seven
  #2 ann: hi

ann: 0 unread (exact), as of change 3
  #1 ann (edited): Dinner at seven
  #2 ann: hi

