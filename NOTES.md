# Notes

## Open questions about the spec
- **When is an unread count true?** A phone can't know what happened after it last heard from the
  server, so a count is about the last change that the phone has caught up to, which is printed
  beside it. Even a minimum can be too high *now*, if messages have been deleted since. A
  phone that's offline, or has never reached the server, can say "0 unread (exact)" with messages
  waiting. The alternative is to call every count a minimum until a sync has been answered.
- **Does reading cover the gaps?** It does, so messages that were never fetched stop being unread.
  The alternative is to stop at the first gap, and leave the count a minimum.
- **Where does an unconfirmed message go?** Only the server knows its place, so it's shown below a
  divider, and never side by side with a confirmed one. If its acknowledgment was lost and its copy
  is in a gap, it can sit below a later message of its author's until a retry is answered.
- **Does a deleted message "appear"?** It keeps its row and its author, and loses its text. Its
  author still sees the text, above "deleting #N", until the server has carried the deletion out.
  The alternative is to hide it at once.
- **What does a crash lose?** Timers, connections, a scroll in progress, and packets that arrive
  while the node is down. Each node saves a change whole before it shows or sends it. Disks that
  fail or lie aren't simulated.
- **How large may a run be?** The spec sets no limit, so none is enforced. `mix --phones` in the
  millions runs out of time or memory. The alternative is to refuse it, above a number that you choose.

## Rules that must always hold
1. Two messages are side by side only when nothing lies unfetched between them.
2. Text that I've seen deleted never comes back, and an edit is never undone by an older one, even
   if my phone heard of the change before it had the message.
3. A message that I sent appears exactly once, even if its acknowledgment was lost.
4. An exact unread count is right, and a minimum is never too high.
5. Nobody else can edit or delete my messages.
6. Once the network works and I've scrolled through, I see what everyone else sees, with each
   person's messages in the order they sent them.

## Other rules
- Each user has one phone, and there's one conversation. A new phone starts with nothing read.
- A phone that reconnects gets every edit and deletion that it missed, in one reply, but only the
  newest page of messages. It never fetches an older page unless its user scrolls or jumps.
- A phone asks again after 5 ticks without an answer, and syncs every 20 in case a push was lost.
  A late or repeated answer to an earlier sync doesn't count as the answer to a new one.
- A server that has restarted, even by `heal`, pushes nothing to a phone until it next hears from it.
  So a phone that stayed online can still end up with a gap.
- A scroll or jump that's made offline is fetched on reconnecting. A new one replaces one that's still
  waiting, even if it has nothing to fetch. A deleted message takes up room in a page.
- Your own messages and deleted ones are never unread, and an edit doesn't make one unread again.
- A message can't be edited or deleted until it's confirmed. Your own edit or deletion only shows
  once the server has carried it out, and an edit that's queued behind its deletion is dropped.
- Control characters in a message are replaced when it's printed.
