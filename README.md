# Chat history with holes

A phone that has been offline for a week fetches only the newest messages of a chat, which leaves a
hole in its history. This program simulates such phones and their server, on a network that loses,
repeats and delays packets, and prints what each person would see.

It's for people who build or study chat clients. You can script a bad day, such as a late page or a
crash in the middle of a send, and see how a careful client gets through it. It doesn't connect to
anything, and it saves nothing. One person can have several devices, and "phone" means any of them.

## Running it
Build the program, and give it a script. In this one, Bob misses five messages, scrolls up to fill
the gap, and sends an answer whose acknowledgment is lost.

```sh
stet build -o chat
./chat run <<'END'
join ann
join bob
bob offline
ann post Dinner is at six
ann post The door code is 1234
ann post Bring wine
ann post And bread
ann post See you there
bob online
ann edit #1 Dinner is at seven
ann delete #2
show bob
bob scroll
lose bob ack
bob post On my way
show bob
wait 20
show bob
END
```

It prints Bob's screen three times:

```text
bob: 3 unread (minimum), as of change 7
  ~~~ gap: #1 to #2 not fetched, 2 changes waiting ~~~
  #3 ann: Bring wine
  #4 ann: And bread
  #5 ann: See you there

bob: 4 unread (exact), as of change 7
  #1 ann (edited): Dinner is at seven
  #2 ann (deleted)
  #3 ann: Bring wine
  #4 ann: And bread
  #5 ann: See you there
  --- not yet confirmed ---
  bob: On my way

bob: 4 unread (exact), as of change 8
  #1 ann (edited): Dinner is at seven
  #2 ann (deleted)
  #3 ann: Bring wine
  #4 ann: And bread
  #5 ann: See you there
  #6 bob: On my way

```

The server counts every post, edit and deletion as a *change*, and a heading says which change the
phone has caught up to. The unread count is about that moment. It's a minimum if there's a gap after
the last message that was read, or if the phone knows that it has missed a change. Once Bob has read
some messages, the heading also has his *read marker*, as in `after #5`.

A message is *pending*, below the divider, until its phone gets the server's copy. Edits and deletions
wait there too, as in `editing #3` or `deleting #3`. A person's devices share her messages and her read
marker. If one edits a message without having heard of another's edit, the server turns it down, and
that device shows her words on a last line, as in `! edit of #3 turned down: Dinner at seven`.

The folder stories/ has more scripts, each beside its output. The program can also make one up.

```sh
./chat run stories/week-offline.chat
./chat mix --seed 7 --heal               # plays a random script; `./chat mix --help` has its options
./chat mix --devices 2                   # gives each person two devices: ann and ann/2
./chat mix --seed 7 --script | ./chat run
```

## Scripts
A script has one command on each line, and a line that starts with `#` is a comment. Time passes in
ticks. Whatever happens to a phone or the server takes one tick, in which a healthy network delivers
everything.

| Command | What it does |
|-|-|
| `join ann` | Adds a user with an empty phone. |
| `join ann/laptop` | Gives her another device, whose name works wherever a phone's does. |
| `ann post TEXT`, `ann chatter 50` | Sends one message, or many. |
| `ann edit #3 TEXT`, `ann delete #3` | Edits or deletes one of her confirmed messages that's on her phone. |
| `ann unsend` | Takes back the newest pending message on her phone, if it has never left the phone. |
| `ann scroll`, `ann jump #3` | Fetches a page: the end of the newest gap, or the one from #3 on. |
| `ann read` | Marks everything that her phone knows of as read, and tells her other devices. |
| `ann offline`, `ann online` | Disconnects or reconnects her phone. |
| `ann crash`, `ann restart`, `server crash`, `server restart` | Stops or starts her phone or the server. |
| `lose ann ack`, `repeat ann send`, `delay ann page` | Strikes her next packet of that kind. A delayed packet, or a second copy, comes 30 ticks late. |
| `chance lose 20`, `seed 7` | Loses 20% of packets, chosen by the seed. A chance of `repeat` applies to the rest, and one of `delay` to what's left after that. |
| `page-size 5` | Sets how many messages are in a page, which is 3 at first. |
| `wait 30` | Lets ticks pass. |
| `heal` | Ends all faults and outages, and waits until every phone has caught up and agrees with the server on its user's read marker. Gaps stay. |
| `show`, `show ann server network`, `note TEXT` | Prints every phone in the order they joined, those named, or a caption. |

There are seven kinds of packet. A `send` carries posts, edits and deletions to the server, which
answers with an `ack`. A `fetch` asks for a `page` of messages, and a `sync` asks for `news` of what
the phone has missed. The server also sends a `push` when another device makes a change, or one of hers
moves her read marker.

The exit code is 2 for a bad option or a script that can't be read, such as one with
`join ann/work/laptop`. It's 1 for an impossible step, such as editing someone else's message or one
that her phone is deleting, `join ann/laptop` before `join ann`, or an `unsend` with nothing that it
can take back.

## What's proved
These hold whichever packets are lost, repeated or delayed, and whatever crashes. The proofs are about
steps that finish, so they don't rule out the program stopping on an internal error, or never ending.
- **Gaps are marked.** Two confirmed messages are side by side on a phone only if they are on the
  server. Every message that a phone has heard of is listed once, in order, or lies in a marked gap.
- **Late pages undo nothing.** A deleted message stays deleted, and an older edit never replaces a newer
  one, even if the phone heard of it before it had the message. A confirmed message is up to date as
  of the change in the heading, or later.
- **A message appears once.** Unless you take it back, your message is on the phone that sent it either
  as pending or as confirmed, and never both. No phone has it twice, and neither does the server.
- **Nobody sees what you take back.** An `unsend` is refused once the message has left your phone. It
  removes just that message, and your other pending messages, edits and deletions keep their order.
- **Your messages are yours.** Nobody else can edit or delete them. Once you've deleted one on a phone,
  that phone refuses to edit it or delete it again, and lists the deletion as pending until it shows
  the message as deleted.
- **Clashing edits are turned down.** A phone notes which text you were editing, and the server turns
  an edit down exactly when it would overwrite another device's edit that's newer than the one noted.
  The words shown as turned down are those of your latest edit of that message on that phone.
- **Unread counts are honest.** As of the change in the heading, an exact count is right, and a minimum
  is never too high, and leaves out no unread message that's on the screen.
- **What you've read stays read.** Your read marker never moves back, or past the furthest that you've
  read on any device. When `heal` ends, all your devices agree on it.
- **Scrolling asks for what's missing.** A scroll asks for a page with the newest missing message, and
  the server answers with the messages that it's asked for.
- **A message can't disturb your screen.** No line that a run prints on standard output has a line
  break or an escape character inside it.

Two things are checked as the program runs, and it stops if either is wrong. A phone checks that no
reply has a message in its name that it never wrote, which "A message appears once" relies on, or a read
marker past the newest message that it has heard of. The server checks that the messages that it's
asked for exist.

## What's only tested
- Retries get everything through in the end, and all the phones then show the same messages.
- The server carries out just what you did: your words end up in the message, an edit or a deletion
  lands on the message that you chose, and an edit is judged by the text that your phone noted.
- An edit stays pending until you can see how it came out, and a turned-down one is then shown. Parts
  of this are proved of the phone or the server alone, but the two together are only tested. So is
  that an edit or a deletion stops being pending once it's answered.
- A message that has never left your phone can be taken back, and the rest of the conversation then
  goes as if you had never written it.
- A jump gets the right page, and a scroll gets a full one.
- Each line is worded correctly, including a message's text and the label "exact" or "minimum", and
  reaches standard output. Every character is tried, to see that it's printed or replaced as it
  should be.
- Scripts are read correctly, `mix` writes ones that can be played, and the simulator hands each step
  and packet to the right phone and keeps what a phone has saved through a crash.

The tests play random runs, and after each step they compare every screen with that of a slow, plain
model. To run the proofs and the tests, use `stet prove` and `stet test --scripts`.

## Speed
A run of a million messages takes a second or two, even if they were all written offline, or are taken
back one by one. Every phone is simulated on every tick, so time grows with the square of their number,
and 10,000 take about 5 seconds. Each `show` walks the whole conversation, gaps included. A run has no
size limit, so `mix --phones` or `--devices` in the millions runs out of time or memory.

## The code
NOTES.md has the rules that must always hold, and the finer ones that this page leaves out. In src/,
start with `protocol`, which has what's said over the network and defines the words that the code uses.
- The server's rules are in `conversation` and `server`.
- A phone's are in `phone`, which decides what to ask for, and `account`, which is what it saves. That
  is made of a `history` with its `stretches`, an `outbox`, and an `amendment_tracker` for its user's
  edits and deletions. `timeline` and `unread` work out what it shows.
- `network` and `world` simulate them, and the other modules with code make up the command.
- `past`, `rules` and `amendment_rules` are only for the proofs.

A module's tests are in the .tests file of the same name. `clashes`, `unsend` and `moves` test whole
runs, with the help of `scenes`, `audit` and `model`. The scripts in test/ try the built program.
