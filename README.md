# Chat history with holes

Simulated phones hold scattered stretches of one long conversation, over a network that loses,
repeats and delays packets. They fill their gaps as their users scroll, keep edits and deletions to
messages that they haven't fetched yet, and match their pending messages with the server's copies.

    stet build -o chat
    ./chat run stories/week-offline.chat    # or late-page.chat, or lost-ack.chat
    ./chat mix --seed 7 --heal              # a random run; `./chat mix --help` has its options
    ./chat mix --seed 7 --script | ./chat run

A timeline looks like this:

    bob: 3 unread (minimum) after #1, as of change 14
      #1 ann (edited): See you in a week
      ~~~ gap: #2 to #8 not fetched, 2 changes waiting ~~~
      #9 ann: chatter 8 of 10
      #10 ann: chatter 9 of 10
      #11 ann: chatter 10 of 10

The server counts every post, edit and deletion as a *change*. An unread count is about the last
change that the phone has caught up to. It's a minimum if there's a gap after the last message that
was read, or if the phone knows that it has missed a change.

## Scripts
A script has one command on each line, and a line that starts with `#` is a comment. Whatever happens
to a phone or the server takes one tick, in which a healthy network delivers everything.

| Command | What it does |
|-|-|
| `join ann` | adds a user with an empty phone |
| `ann post TEXT`, `ann chatter 50` | sends one message, or many |
| `ann edit #3 TEXT`, `ann delete #3` | changes one of her messages that's on her phone |
| `ann scroll`, `ann jump #3` | fetches a page: the end of the newest gap, or the one from #3 on |
| `ann read` | marks everything that her phone knows of as read |
| `ann offline`, `ann online` | disconnects or reconnects her phone |
| `ann crash`, `ann restart`, `server crash`, `server restart` | stops or starts a node |
| `lose ann ack`, `repeat ann send`, `delay ann page` | strikes her next packet of that kind. A delayed packet, or a second copy, comes 30 ticks late |
| `chance lose 20`, `seed 7` | strikes 20% of packets, and likewise for `repeat` and `delay` |
| `page-size 5` | sets how many messages are in a page, which is 3 at first |
| `wait 30` | lets ticks pass |
| `heal` | ends all faults and outages, and waits until every phone has caught up. Gaps stay |
| `show`, `show ann server network`, `note TEXT` | prints every phone, those named, or a caption |

A phone's packets are `send`, `fetch` and `sync`, which the server answers with `ack`, `page` and
`news`. It also sends a `push` when someone else does something. The exit code is 2 for a bad option
or a script that can't be read, and 1 for an impossible step, such as editing someone else's message.

## What's proved
- **Gaps.** A phone's stretches are exactly the messages that it has fetched, and those that touch
  are joined. Its rows cover every message number that it knows of, once and in order, so two
  messages are side by side only if they're consecutive. No gap hides a message that it holds.
- **Late pages.** Whatever arrives, in any order, a deleted message stays deleted, and a message
  only changes to a later version. A change is kept even if its message hasn't been fetched.
- **Sending once.** On a phone, a post stays in the outbox until the server's copy is in the
  history, and is never in both. This relies on a check at run time, that the server hasn't sent a
  message of the user's that the phone never wrote. The server never posts the same send twice.
- **Ownership.** On the server, an action only changes its own author's messages, and never a
  deleted one.
- **Unread counts.** An exact count is right and a minimum isn't too high, provided that what the
  phone holds agrees with the server as of the change that's printed.

## What's only tested
Those proofs are each about one node. That the server's replies keep a phone in agreement with it,
that retries get every post, edit and deletion through in order, and that all phones end up the same
are tested: generated and seeded runs check the rules in NOTES.md after each step, against a plain
record of what the users did. The simulated network, the parser and the printed text are tested too.

A run of a million messages takes a second or two. An outbox is rescanned for each reply, so
draining a huge one is slower: 100,000 unsent messages take over a second, and 400,000 about 20.

## The code
In src/, `protocol` is what's said. `conversation` and `server` are the server's rules. `stretches`,
`history`, `account`, `phone`, `timeline` and `unread` are a phone's. `network` and `world` simulate
them, and the rest is the command.
