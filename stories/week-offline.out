== Bob is back, and gets only the newest page

bob: 3 unread (minimum) after #1, as of change 14
  #1 ann (edited): See you in a week
  ~~~ gap: #2 to #8 not fetched, 2 changes waiting ~~~
  #9 ann: chatter 8 of 10
  #10 ann: chatter 9 of 10
  #11 ann: chatter 10 of 10

== He follows a link to #3

bob: 5 unread (minimum) after #1, as of change 14
  #1 ann (edited): See you in a week
  ~~~ gap: #2 not fetched ~~~
  #3 ann (edited): The key is under the mat
  #4 ann (deleted)
  #5 ann: chatter 4 of 10
  ~~~ gap: #6 to #8 not fetched ~~~
  #9 ann: chatter 8 of 10
  #10 ann: chatter 9 of 10
  #11 ann: chatter 10 of 10

== He scrolls up, and the stretches join

bob: 9 unread (exact) after #1, as of change 14
  #1 ann (edited): See you in a week
  #2 ann: chatter 1 of 10
  #3 ann (edited): The key is under the mat
  #4 ann (deleted)
  #5 ann: chatter 4 of 10
  #6 ann: chatter 5 of 10
  #7 ann: chatter 6 of 10
  #8 ann: chatter 7 of 10
  #9 ann: chatter 8 of 10
  #10 ann: chatter 9 of 10
  #11 ann: chatter 10 of 10

