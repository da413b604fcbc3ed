# Messages that wait behind a full batch have never been sent, so they can be taken back.
join ann
server crash
ann chatter 52
ann unsend
ann unsend
ann post last
heal
join bob
show bob
