== Bob has the message, and Ann's phone is still waiting

ann: 0 unread (exact), as of change 0
  --- not yet confirmed ---
  ann: Are you there?

bob: 1 unread (exact), as of change 1
  #1 ann: Are you there?

== After a crash, a retry and a repeated packet, there's still one copy

ann: 0 unread (exact), as of change 1
  #1 ann: Are you there?

bob: 1 unread (exact), as of change 1
  #1 ann: Are you there?

server: 1 message, as of change 1
  #1 ann: Are you there?

