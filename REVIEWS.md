# Reviews

## 2027-01-07, at 3e094eb
No bug found.

### What I tried
- 3,000 random scripts with four devices, faults, crashes, full batches and 6,700 unsends, checked
  after each step by a checker written apart from the program. It looked for taken-back words, missing
  or doubled posts, unmarked gaps, text that came back, wrong unread counts, markers that moved back,
  and phones that disagreed after `heal`.
- 200 mixes piped back into `run`, which printed the same.
- Odd text and names (emoji, control characters, CRLF, words that look like commands or output), the
  largest numbers, and scripts that are empty, missing or not UTF-8.
- A million messages with the server down, on bad networks, scrolled through and taken back: 1 to 5
  seconds each. Only contrived runs were slow. Making 250,000 separate gaps by jumping backward took
  20 seconds, and losing 2,000 `news` in a row while a million messages behind took 15.

### For the owner to decide
Nothing rules these out, but each could hurt a user. In the scripts, `;` stands for a new line.

1. **A deletion or an edit can look as if it was dropped.** `join ann; ann post secret;
   delay ann send; ann post hi; wait 26; lose ann ack; ann delete #1; wait 3; ann offline; show ann server`.
   "deleting #1" has gone from her phone, which still shows `#1 ann: secret`, though the server has
   deleted it. The only hint is "0 unread (minimum)". It's put right at her next sync, so it lasts as
   long as she's offline. An edit does the same. NOTES.md doesn't mention this. Should the pending line
   stay until the phone shows the change, as a post's does?
2. **A message that nobody has received can be neither taken back nor deleted.** `join ann; join bob;
   server crash; ann post oops; ann offline`. Now `ann unsend` and `ann delete #1` both exit 1, and
   after `heal` bob sees it. This is the open question in NOTES.md.
3. **Words deleted on one device can still show as pending on another.** `join ann; join ann/laptop;
   lose ann ack; ann post first; ann offline; ann/laptop delete #1; ann/laptop chatter 3; lose ann send;
   ann online; show ann`. Her phone has heard of the deletion ("1 change waiting"), but shows
   `ann: first` below the divider until a retry is answered.

NOTES.md also names these gaps, which the owner has already settled or asked for. Each behaves as it
says: a count of "0 unread (exact)" with messages waiting, reading that covers unfetched messages, and
an edit's words being dropped when its message is deleted or when `read` clears its turned-down line.
