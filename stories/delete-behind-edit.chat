# A pending deletion stops neither changes to other messages, nor her other device's edit.
join ann
join ann/laptop
ann chatter 2
ann offline
ann edit #1 second thoughts
ann delete #1
ann edit #2 still here
ann/laptop edit #1 from the laptop
show
heal
show
