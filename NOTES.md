# Notes

## Open questions about the spec
None.

## Rules that must always hold
1. Two confirmed messages are side by side only when nothing lies unfetched between them.
2. Text that I've seen deleted never comes back, and an edit is never undone by an older one, even
   if my phone heard of the change before it had the message.
3. A message that I sent, and haven't taken back, appears exactly once on the device that sent it, and
   never twice on any, even if its acknowledgment was lost or two devices sent the same words.
4. An exact unread count is right, and a minimum is never too high.
5. Nobody else can edit or delete my messages.
6. Once the network works and I've scrolled through, I see the messages that everyone else sees, with
   each device's in the order it sent them.
7. What I've read stays read. A device's marker never moves back, or past the furthest I've read on
   any device.
8. An edit never overwrites another device's edit that its own device hadn't heard of.
9. Once I've taken a message back, nobody ever sees it, on any device.
10. Taking a message back never drops or reorders a pending edit or deletion.
11. Once I've deleted a message on a device, that device never accepts another edit or deletion of it.
12. My edit or deletion never stops showing as pending before my device shows how it came out: the
    message with that edit or a later one, the message deleted, or the turned-down line if one is due.
13. Nobody's message can start a new line, or put an escape sequence on my screen.

## Other rules
"Phone" means any device.

### Devices
- There's one conversation. A person's first device has her name, and her others are `NAME/LABEL`.
  Each starts with an empty history, and has its own gaps, pending actions, packets and outages.
- A message is its author's on all her devices. Between devices, arrival at the server sets the order.
- A crash loses timers, connections, a scroll in progress, and packets that arrive while the node is
  down. Each node saves a change whole before it shows or sends it. Disks don't fail or lie.
- A run has no size limit, so `mix --phones` or `--devices` in the millions runs out of time or memory.
- In a mix, each person's devices join one after another, before the next person's.

### Syncing and scrolling
- A phone that reconnects gets every edit and deletion that it missed, in one reply, but only the
  newest page of messages. It never fetches an older page unless its user scrolls or jumps.
- A phone asks again after 5 ticks without an answer, and syncs every 20 in case a push was lost.
  A late or repeated answer to an earlier sync doesn't count as the answer to a new one.
- A server that has restarted, even by `heal`, pushes nothing to a phone until it next hears from it.
  So a phone that stayed online can still end up with a gap.
- A scroll or jump that's made offline is fetched on reconnecting. A new one replaces one that's still
  waiting, even if it has nothing to fetch. A deleted message takes up room in a page.
- A gap's "changes waiting" counts one for each changed message, however often it was changed.

### Posts, edits and deletions
- An unconfirmed message is shown below a divider, and never side by side with a confirmed one. If its
  acknowledgment was lost and its copy is in a gap, it can sit below a later message of its author's
  until a retry is answered.
- Someone else's message may turn out to lie between two pending ones that are side by side.
- A pending message that was deleted from another device can show its words until its own device gets
  the server's copy.
- A message can't be edited or deleted until it's confirmed. Then any of its author's devices that
  holds it may change it. The change only shows once the server has carried it out, so she still sees
  the text above "deleting #N".
- Only an acknowledgment ends a pending edit or deletion, at the latest one for a send that carried it.
  So "deleting #N" can stay below a message that's already shown as deleted. The answer to an earlier
  send ends them too, in order, up to the first whose outcome the phone can't show. An edit that was
  turned down with no line due counts as shown once the phone has the edit that it lost to.
- A pending deletion, sent or not, only stops changes to that message on that device. She may delete
  behind a pending edit, and her other devices may change the message until they hear that it's deleted.
- A deleted message keeps its row and its author, and loses its text.
- The server turns an edit down if another device has edited the message, and this one hadn't heard
  of that edit, or a later one, when she made hers. That isn't a change, and holds nothing up. A
  deletion is never turned down, and an edit of a deleted message is dropped silently.
- When a turned-down edit stops being pending, its device shows its words on a last line, in message
  order, unless the device has since edited or deleted that message, or knows that it's deleted.
  The line survives faults and crashes. It goes for good when that device next does `read`, edits or
  deletes the message, or hears that it's deleted. A `read` while the edit is pending doesn't count.
- On standard output, control characters, line and paragraph separators, direction overrides,
  embeddings and isolates, and U+10FE80 to U+10FEFF are replaced with U+FFFD. A tab, U+200E, U+200F and
  U+061C are printed as written. A script's spaces and tabs around a text aren't part of it.

### Taking a message back
- `unsend` takes back the device's newest pending message, and only if no send has ever carried it.
  The phone remembers that through outages and crashes, even if the send was lost or the server was
  down, since it can't tell those from a lost acknowledgment. Older messages left first, so there's
  then nothing that it can take back.
- A connected phone sends its oldest 50 pending actions at once. So a message can be taken back if
  the phone has been offline since it was written, or if it's still waiting behind those.
- A message that's taken back gets no number, isn't a change, is never unread and leaves no row. It
  takes no room in a send, and `unsend` neither starts a send nor puts off a retry.
- `unsend` leaves her read marker, her turned-down lines and her other devices alone.

### Reading
- An unread count is about the last change that the phone has caught up to, which is printed beside
  it. Even a minimum can be too high *now*, if messages have been deleted since. A phone that's
  offline, or has never reached the server, can say "0 unread (exact)" with messages waiting.
- Your own messages, from any device, and deleted ones are never unread, and an edit doesn't make one
  unread again.
- Reading covers the gaps, so messages that were never fetched stop being unread.
- A person's devices share one read marker, and the furthest wins. `read` takes effect on its device
  at once. If it moves the marker, the device starts a new sync that tick, or on reconnecting.
- Every sync carries the device's marker, and its answer brings hers back. When hers moves on the
  server, her other devices get a push of it. No other packet carries a marker.
- Like any push, that one says how far the conversation has got. So a device that has missed a post
  then shows a gap, and a minimum.
- The server keeps markers through a crash, and `heal` waits until it and her devices agree. Reading
  isn't a change, has no pending line, and sends nothing to other people.
