# Chat history with holes

Simulated phones hold scattered stretches of one long conversation, over a network that loses,
repeats and delays packets. They fill their gaps as their users scroll, keep edits and deletions to
messages that they haven't fetched yet, and match their pending messages with the server's copies.
One person can chat from several devices, and "phone" below means any of them.

    stet build -o chat
    ./chat run stories/week-offline.chat    # or another story, such as turned-down.chat
    ./chat mix --seed 7 --heal              # a random run; `./chat mix --help` has its options
    ./chat mix --devices 2                  # gives each person two devices: ann and ann/2
    ./chat mix --seed 7 --script | ./chat run

A timeline looks like this:

    bob: 3 unread (minimum) after #1, as of change 14
      #1 ann (edited): See you in a week
      ~~~ gap: #2 to #8 not fetched, 2 changes waiting ~~~
      #9 ann: chatter 8 of 10
      #10 ann: chatter 9 of 10
      #11 ann: chatter 10 of 10

The server counts every post, edit and deletion as a *change*. An unread count is about the last
change that the phone has caught up to. It's a minimum if there's a gap after the last message that
was read, or if the phone knows that it has missed a change.

A person's devices share her messages and her read marker. If one edits a message without having heard
of another's edit, the server turns it down. That device's timeline then ends with her words, until
she does `read` there, changes that message there, or it hears that the message is deleted:

      ! edit of #3 turned down: Dinner at seven

An edit or a deletion is listed as pending, as in `deleting #3`, at least until its device shows how it
came out. Once she has deleted a message on a device, she can't edit it or delete it again there.

A pending message can be taken back with `unsend`, so long as it has never left the device, as when
it was written offline. It leaves no row anywhere, and pending edits and deletions stay. Once it has
been sent, even if no answer came, others may see it, so she has to wait and delete it.

## Scripts
A script has one command on each line, and a line that starts with `#` is a comment. Whatever happens
to a phone or the server takes one tick, in which a healthy network delivers everything.

| Command | What it does |
|-|-|
| `join ann` | adds a user with an empty phone |
| `join ann/laptop` | gives her another device, whose name works wherever a phone's does |
| `ann post TEXT`, `ann chatter 50` | sends one message, or many |
| `ann edit #3 TEXT`, `ann delete #3` | changes one of her messages that's on her phone, unless she has already deleted it there |
| `ann unsend` | takes back the newest pending message on her phone, if it has never been sent |
| `ann scroll`, `ann jump #3` | fetches a page: the end of the newest gap, or the one from #3 on |
| `ann read` | marks everything that her phone knows of as read, and tells her other devices |
| `ann offline`, `ann online` | disconnects or reconnects her phone |
| `ann crash`, `ann restart`, `server crash`, `server restart` | stops or starts a node |
| `lose ann ack`, `repeat ann send`, `delay ann page` | strikes her next packet of that kind. A delayed packet, or a second copy, comes 30 ticks late |
| `chance lose 20`, `seed 7` | loses 20% of packets. A chance of `repeat` applies to the rest, and one of `delay` to what's left after that |
| `page-size 5` | sets how many messages are in a page, which is 3 at first |
| `wait 30` | lets ticks pass |
| `heal` | ends all faults and outages, and waits until every phone has caught up and has its user's read marker. Gaps stay |
| `show`, `show ann server network`, `note TEXT` | prints every phone in the order they joined, those named, or a caption |

A phone's packets are `send`, `fetch` and `sync`, which the server answers with `ack`, `page` and
`news`. It also sends a `push` when another device makes a change, or one of hers moves her read
marker. The exit code is 2 for a bad option or a script that can't be read, such as one with
`join ann/work/laptop`. It's 1 for an impossible step, such as editing someone else's message
or one that her phone is deleting, `join ann/laptop` before `join ann`, or an `unsend` with nothing
that it can take back.

## What's proved
These hold whichever packets are lost, repeated or delayed, and whatever crashes. They're about steps
that finish, so they don't rule out a panic or a wait that never ends. Some are proved of just one
part of a phone or the server, and "What's only tested" says what that leaves out.
- **Agreement.** Every update from the server is true of the moment that it names. Every message on
  a phone is one that the server really had, with no edit or deletion missing up to the phone's "as
  of". If an update would make a phone skip an edit or a deletion, the phone knows that it's behind.
- **Gaps.** A phone's stretches are exactly the messages that it has fetched, and those that touch
  are joined. Its rows cover every message number that it knows of, once and in order, and two
  confirmed messages are side by side only if they are on the server. No gap hides a message that it
  holds.
- **Late pages.** Whatever a phone receives, in any order, a deleted message stays deleted, and a
  message only changes to a later version. An edit or a deletion is kept even if its message hasn't
  been fetched.
- **Sending once.** Each message that was written on a phone, and not taken back, is either pending
  once or has one row on that phone, and never both. No message has two rows on any phone. The server
  never posts the same send twice. This relies on a phone's run-time check of each reply, below.
- **Taking back.** An `unsend` works exactly when its phone is running and has a newest pending
  message that isn't marked as sent. Whatever leaves a phone is marked. The `unsend` removes that one
  message. Other pending messages, edits and deletions keep their order, and the read marker and
  turned-down words stay. From then on the message is never pending, in a send, on the server or in
  a row on any phone.
- **Edits and deletions.** The server never carries out a phone's action twice, or after a later one.
  When it carries out a valid edit or deletion, that changes the message that it names and no other.
  Nobody changes someone else's message, or a deleted one.
- **Changing a message.** A phone accepts an edit or a deletion exactly when it holds the message, it's
  its user's, it isn't shown as deleted, and she has never deleted it on that phone.
- **Pending changes.** Only an acknowledgment ends a pending edit or deletion. A deletion is pending
  until its phone has the message as deleted. An edit is pending until its phone keeps its words as
  turned down, or has the version that the acknowledgment names for it, or a later one. The version that
  the server names is the one that the message had just after it dealt with the edit.
- **Clashing edits.** An edit records the version of the message that its phone held when it was made.
  The server turns it down exactly when it would overwrite another device's edit that's newer than
  that. A deletion is never turned down, and a turned-down edit isn't a change.
- **Turned-down words.** An acknowledgment lists every turned-down edit in the send that it answers,
  and any that the phone made later. A turned-down line has the words of that phone's latest edit of
  the message. The lines are in message order, and there's none for a message that the phone knows is
  deleted. Reading clears them all, and editing or deleting a message clears its line.
- **Answers.** A fetch that reaches the server is answered with the messages that it names, a sync
  with every missed edit and deletion but only the newest page of messages, and a send with the copies
  of its posts. A push of each change goes out to every other phone that the server has heard from
  since it last crashed.
- **Unread counts.** An exact count is right and a minimum isn't too high, for the server's messages
  at the phone's "as of". A minimum counts every unread one of those that's on the screen.
- **Read markers.** Reading moves a phone's marker to the newest message that it knows of. A marker
  never moves back, or past the furthest that its user has read on any device. Each sync carries it,
  the server keeps the furthest through a crash, and the answer brings that back. When it moves, a push
  goes out to her other phones that the server has heard from, and to nobody else. When `heal` ends,
  the server and all her phones agree on it.
- **Scrolling.** A scroll asks for a page with the newest missing message. The phone goes on wanting
  a page until it has it, unless it crashes or its user scrolls or jumps again.
- **Printing.** A timeline has one line for each row, pending action and turned-down edit, in order,
  and no others but its heading and the divider. Every line that reaches the printer is printed, with
  its safe characters unchanged, and with no line break, line separator, escape or other control
  character but a tab.

## What's checked at run time
A phone checks each reply for a message in its own name that it never wrote, and for a read marker past
the newest message that it has heard of, and panics if there is one. The server would panic if a phone
asked for a message that doesn't exist.

## What's only tested
- That retries get everything through, when they're sent, and that all phones end up the same.
- That the simulator hands each gesture and packet to the right node, and keeps a phone's saved state
  through a crash.
- That the server carries out each action just as its user made it. So it's only tested that a message
  or an edit ends up with the words that its author typed, that an edit or a deletion lands on the
  message that she chose, and that an edit is judged by the version that its phone recorded.
- That a phone and the server together keep an edit pending until its outcome is on the screen, since
  each side is proved by itself. That an edit or a deletion goes once a send that carried it is
  answered, and that a turned-down edit's line appears whichever acknowledgment gets through.
- That a message that has never left its phone can be taken back. That needs the phone to send nothing
  while it's offline, and to mark as sent only what it really sends.
- That the server doesn't wait for a message that was taken back, so that what came after it gets
  through, and comes out as it would have. That an `unsend` takes one tick.
- Which page a jump gets, and that a scroll asks for a full page.
- What each line says, including a message's text and a count's label of exact or minimum.
- That tabs and ordinary direction marks are printed as written, and that direction overrides,
  embeddings and isolates are replaced. Every character is tried.
- The passing of lines from `show` to the printer, the parser and the mixer.

Generated and seeded runs, in which people also repeat themselves and use several devices, check the
rules in NOTES.md after each step. They compare every phone's lines with those of a plain model, which
sees only what the users did and which packets arrived, and end by checking that everyone catches up
within a limit. Runs that take messages back are also compared with the same runs without them.

A run of a million messages takes a second or two, even if they were all written offline, or are
taken back one by one. Every phone is simulated on every tick, so time grows with the square of their
number: 10,000 take about 5 seconds. Each `show` walks the whole conversation, gaps included.

## The code
In src/, `protocol` is what's said. `conversation` and `server` are the server's rules. `stretches`,
`history`, `outbox`, `account`, `phone`, `timeline` and `unread` are a phone's. `network` and `world`
simulate them. `past` is the record of every version that the proofs compare with, and `rules` states
what holds of a whole world. The rest is the command.
