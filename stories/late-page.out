== The changes have arrived, and the page hasn't

bob: 2 unread (minimum), as of change 6
  ~~~ gap: #1 to #2 not fetched, 2 changes waiting ~~~
  #3 ann: chatter 1 of 2
  #4 ann: chatter 2 of 2

== The page arrives, with the old text in it

bob: 3 unread (exact), as of change 6
  #1 ann (edited): Dinner is at seven
  #2 ann (deleted)
  #3 ann: chatter 1 of 2
  #4 ann: chatter 2 of 2

