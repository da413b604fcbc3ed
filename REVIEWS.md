# Reviews

## 2027-01-07, at 3e094eb
No bug found.

### What I tried
- 3,000 random scripts with four devices, faults, crashes, full batches and 6,700 unsends, checked
  after each step by a checker written apart from the program. It looked for taken-back words, missing
  or doubled posts, unmarked gaps, text that came back, wrong unread counts, markers that moved back,
  and phones that disagreed after `heal`.
- 200 mixes piped back into `run`, which printed the same.
- Odd text and names (emoji, control characters, CRLF, words that look like commands or output), the
  largest numbers, and scripts that are empty, missing or not UTF-8.
- A million messages with the server down, on bad networks, scrolled through and taken back: 1 to 5
  seconds each. Only contrived runs were slow. Making 250,000 separate gaps by jumping backward took
  20 seconds, and losing 2,000 `news` in a row while a million messages behind took 15.

### For the owner to decide
Nothing rules these out, but each could hurt a user. In the scripts, `;` stands for a new line.

1. **A deletion or an edit can look as if it was dropped.** `join ann; ann post secret;
   delay ann send; ann post hi; wait 26; lose ann ack; ann delete #1; wait 3; ann offline; show ann server`.
   "deleting #1" has gone from her phone, which still shows `#1 ann: secret`, though the server has
   deleted it. The only hint is "0 unread (minimum)". It's put right at her next sync, so it lasts as
   long as she's offline. An edit does the same. NOTES.md doesn't mention this. Should the pending line
   stay until the phone shows the change, as a post's does?
2. **A message that nobody has received can be neither taken back nor deleted.** `join ann; join bob;
   server crash; ann post oops; ann offline`. Now `ann unsend` and `ann delete #1` both exit 1, and
   after `heal` bob sees it. This is the open question in NOTES.md.
3. **Words deleted on one device can still show as pending on another.** `join ann; join ann/laptop;
   lose ann ack; ann post first; ann offline; ann/laptop delete #1; ann/laptop chatter 3; lose ann send;
   ann online; show ann`. Her phone has heard of the deletion ("1 change waiting"), but shows
   `ann: first` below the divider until a retry is answered.

NOTES.md also names these gaps, which the owner has already settled or asked for. Each behaves as it
says: a count of "0 unread (exact)" with messages waiting, reading that covers unfetched messages, and
an edit's words being dropped when its message is deleted or when `read` clears its turned-down line.

## 2027-01-07, at fd3b828
No bug found. This review looked where the one above didn't.

### What I tried
- The tickets' promises that old runs don't change, against builds from before `unsend` and before
  devices. 1,000 random faulty scripts, shown after every step, printed the same as on the old builds.
  So did 500 mixes on the build from before `unsend`, with chances up to 100% and the largest page.
- 3,000 random faulty scripts in which three devices fight over a few messages (7,140 edits turned
  down), judged only by what's printed. No unheard edit was overwritten, none was turned down without
  cause, and no turned-down line was missing or wrong. Without `heal`, everything got through once the
  faults stopped, each device's posts kept their order, and her markers agreed.
- A script cut short at each of its 2,004 bytes, one reached through a link, a dangling link, a folder,
  closed input, a full disk, bad options, and users named `post`, `read` and `unsend`.
- Mixes of a million steps with nearly every packet lost, repeated or delayed (3 to 5 seconds), pages of
  a million, 1,000 devices reading, a million edits of one message, and a 50 MB message. The slowest
  were contrived: 1,000 people joining after a million messages (13 seconds), filling 200,000 gaps from
  the oldest (15), and 20,000 pushes to a phone whose huge page had half arrived (18).

### For the owner to decide
None is a bug as the rules stand. The three cases above are still open too.

1. **An edit is accepted behind her own pending deletion, and its words are lost.** `join ann;
   ann post typo; ann offline; ann delete #1; ann edit #1 no, keep it; show ann; heal; show ann`.
   Her phone shows the text, "deleting #1" and "editing #1", so she may think that she has saved the
   message. It ends up deleted, and no line has her words. NOTES.md says that an edit of a deleted
   message is dropped silently, but here the phone knows beforehand. Should it refuse the edit?
2. **Two pending messages can be side by side with someone else's between them.** `join ann; join bob;
   lose ann ack; ann post A; lose ann push; bob post X; lose ann ack; ann post B; show ann server`.
   She sees A right above B, below the divider, while the server has A, X, B. Her phone can't know
   that, so I read rule 1 as being about confirmed messages. Neither it nor SPEC.md says so.
3. **A gap's "changes waiting" counts changed messages, and not changes.** `join ann; join bob;
   bob offline; ann chatter 5; ann edit #1 a; ann edit #1 b; ann delete #1; bob online; show bob`
   says "1 change waiting", though README.md calls each edit and deletion a change.
4. **A tab or a direction mark in a message is printed as U+FFFD.** NOTES.md says so of control
   characters, but ordinary Hebrew or Arabic text can have a right-to-left mark (U+200F).
