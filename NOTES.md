# Notes

## Rules that must always hold
1. Two confirmed messages are side by side only when nothing lies unfetched between them.
2. Text that I've seen deleted never comes back, and an edit is never undone by an older one, even
   if my phone heard of the change before it had the message.
3. A message that I sent, and haven't taken back, appears exactly once on the device that sent it, and
   never twice on any, even if its acknowledgment was lost or two devices sent the same words.
4. An exact unread count is right, and a minimum is never too high.
5. Nobody else can edit or delete my messages.
6. Once the network works and I've scrolled through, I see the messages that everyone else sees, with
   each device's in the order it sent them.
7. What I've read stays read. A device's marker never moves back, or past the furthest I've read on
   any device.
8. An edit never overwrites another device's edit that its own device hadn't heard of.
9. Once I've taken a message back, nobody ever sees it, on any device.
10. Taking a message back never drops or reorders a pending edit or deletion.
11. Once I've deleted a message on a device, that device never accepts another edit or deletion of it.
12. My edit or deletion never stops showing as pending before my device shows how it came out: the
    message with that edit or a later one, the message deleted, or the turned-down line if one is due.
13. Nobody's message can start a new line, or put an escape sequence on my screen.

## Other rules
README.md has the main ones, and these are the rest.

### Devices
- There's one conversation. Each device starts with an empty history, and has its own gaps, pending
  actions, packets and outages. Between devices, arrival at the server sets the order.
- A crash loses timers, connections, a scroll in progress, and packets that arrive while the phone or
  the server is down. All else is saved whole before it's shown or sent. Disks don't fail or lie.
- In a mix, each person's devices join one after another, before the next person's.

### Syncing and scrolling
- A phone that reconnects gets every edit and deletion that it missed, in one reply, but only the
  newest page of messages. It never fetches an older page unless its user scrolls or jumps.
- A phone asks again after 5 ticks without an answer, and syncs every 20 in case a push was lost.
  A late or repeated answer to an earlier sync doesn't count as the answer to a new one.
- A server that has restarted, even by `heal`, pushes nothing to a phone until it next hears from it.
  So a phone that stayed online can still end up with a gap.
- A scroll or jump that's made offline is fetched on reconnecting. A new one replaces one that's still
  waiting, even if it has nothing to fetch.
- A gap's "changes waiting" counts one for each message that was edited or deleted, however often.

### Pending messages
- A connected phone sends its oldest 50 pending actions at once, and the server carries out each once,
  in order.
- If a message's acknowledgment was lost and its copy is in a gap, it can stay pending below a later
  message of its author's until a retry is answered.
- Someone else's message may turn out to lie between two pending ones that are side by side.
- A pending message that was deleted from another device can show its words until its own device gets
  the server's copy.
- A message has left its phone once any send has carried it, even one that was lost or met a server
  that was down, since the phone can't tell those from a lost acknowledgment. It then can't be taken
  back, and can't be deleted until it's confirmed. So `unsend` works if the phone has been offline since
  the message was written, or if the message is still waiting behind the oldest 50.
- A message that's taken back leaves no trace: it has no number or row, isn't a change, and takes no
  room in a send. An `unsend` neither starts a send nor puts off a retry.

### Edits and deletions
- An edit or a deletion only shows once the server has carried it out, so she still sees the text above
  "deleting #N". Her other devices may edit or delete the message until they hear that it's deleted.
  She may delete behind a pending edit.
- Only an acknowledgment ends a pending edit or deletion, at the latest one for a send that carried it.
  So "deleting #N" can stay below a message that's already shown as deleted. The answer to an earlier
  send ends them too, in order, up to the first whose outcome the phone can't show.
- A deleted message loses its text, and keeps its row, its author and its room in a page.
- A device has heard of another's edit if it had that edit, or a later one, when she made hers. A
  turned-down edit isn't a change, and holds nothing up. A deletion is never turned down, and an edit of
  a deleted message is dropped silently.
- A turned-down line is due when its edit stops being pending, unless the device has since edited or
  deleted that message, or knows that it's deleted. With no line due, the edit counts as shown once the
  phone has the edit that it lost to.
- Turned-down lines are in message order. One goes for good when its device next does `read`, edits or
  deletes the message, or hears that it's deleted. A `read` while the edit is pending doesn't count.

### Reading
- Even a minimum can be too high *now*, if messages have been deleted since the change in the heading.
  A phone that's offline, or has never reached the server, can say "0 unread (exact)" with messages
  waiting.
- Her own messages, from any device, and deleted ones are never unread, and an edit doesn't make one
  unread again.
- Reading covers the gaps, so messages that were never fetched stop being unread.
- `read` takes effect on its device at once. If it moves the marker, the device starts a new sync that
  tick, or on reconnecting. Reading has no pending line, and sends nothing to other people.
- Every sync carries the device's marker, the server keeps the furthest, and the answer brings that
  back. Only those packets, and the push to her other devices, carry a marker.
- Like any push, that one says how far the conversation has got. So a device that has missed a post
  then shows a gap, and a minimum.

### Text
- On standard output, control characters, line and paragraph separators, direction overrides,
  embeddings and isolates, and U+10FE80 to U+10FEFF are replaced with U+FFFD. A tab, U+200E, U+200F and
  U+061C are printed as written.
- A script's spaces and tabs around a text aren't part of it.
