# Edits and deletions stay, even those made after the message that's taken back.
join ann
join bob
ann chatter 2
ann offline
ann edit #1 first try
ann post Never mind
ann delete #2
ann edit #1 second try
ann unsend
show ann
ann post Still here
ann crash
show ann
heal
show ann bob
