# Offline, Ann writes into the wrong chat, and takes it back.
join ann
join bob
bob post Are you in for Friday?
ann offline
ann post Yes, at seven
ann post Wrong chat
ann unsend
show ann
ann online
show ann bob server
