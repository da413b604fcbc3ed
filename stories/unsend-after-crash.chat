# A message that never left the phone can still be taken back after a crash.
join ann
join bob
bob post Hello
ann offline
ann post Oops
ann crash
ann restart
ann unsend
show ann
heal
show server
