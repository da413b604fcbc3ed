ann (offline): 1 unread (exact), as of change 1
  #1 bob: Hello

server: 1 message, as of change 1
  #1 bob: Hello

