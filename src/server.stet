// The rules that the server follows. It only speaks when a request arrives, and never retries.
import ./conversation { Conversation }
import ./protocol {
  Action, Head, Message, Origin, PageSize, Reply, Request, Tick, Update, Verdict, Version, user_of,
}
import ./stretches { Span }

pub type Server {
  pub readonly conversation: Conversation = Conversation.new(),
  // Those who get pushes: every device that has been heard from since the last crash.
  connected: Set<Text> = Set(),
  // How far each user has read, on any of her devices. A crash keeps it.
  pub readonly markers: Map<Text, Size> = Map(),
}
  // Nothing, even a crash, takes back what has happened.
  claim every method { (old @conversation.past).leads_to(@conversation.past) }

pub data Outgoing { to: Text, reply: Reply }

pub fn Server.new() -> Server { Server {} }

pub fn Server.last_read(self, user: Str) -> Size { @markers.get(user) else 0 }

pub fn Server.crash(edit self) {
  claim identical(@conversation, old @conversation) and identical(@markers, old @markers)

  @connected.clear()
}

// Whether every message that's new or changed belongs to this device's user.
pub spec fn leaves_others_alone(before: Conversation, after: Conversation, device: Str) -> Bool {
  before.messages.size <= after.messages.size
    and (every index, was in before.messages { after.messages[index].origin == was.origin })
    and (every index, message in after.messages {
      message.origin.author() == user_of(device) or before.messages.get(index) == message
    })
    and every other: Text {
      other == device or after.last_applied(other) == before.last_applied(other)
    }
}

// Whether each new message comes from one of these actions.
pub spec fn posts_only(
  before: Conversation,
  after: Conversation,
  device: Str,
  actions: [Action],
) -> Bool {
  every index, message in after.messages {
    index < before.messages.size
      or (message.origin.device == device
        and any action in actions { action.serial == message.origin.serial })
  }
}

pub spec fn answers(
  reply: Reply,
  device: Str,
  request: Request,
  conversation: Conversation,
) -> Bool {
  match request {
    :fetch(span) => reply is :page(update) and every message in conversation.messages {
      update.messages.has(message) == (span.first <= message.id <= span.last)
    }
    :sync(asked_at, since, page_size, _) => reply is :news(answered, _, update)
      and answered == asked_at
      and update.since == since.version
      and every message in conversation.messages {
        update.messages.has(message)
          == (message.id > since.newest and conversation.messages.size - message.id < page_size)
      }
    :send(actions) => reply is :ack(last_applied, verdicts, update)
      and last_applied == conversation.last_applied(device)
      and (every verdict: Verdict {
        verdicts.has(verdict)
          == (verdict.serial >= (actions.first()?.serial else 1)
            and conversation.has_given(device, verdict))
      })
      and every action in actions {
        every message in conversation.messages {
          if action.act is :post(_) and message.origin == Origin { device, serial: action.serial } {
            update.messages.has(message)
          }
        }
      }
  }
}

pub spec fn announces(reply: Reply, before: Head, conversation: Conversation) -> Bool {
  reply is :push(update)
    and update.since == before.version
    and before.newest <= conversation.messages.size
    and update.messages == conversation.messages[before.newest..]
}

// Whether each action is a repeat, or the next after `done`, or follows the one before it. What
// it says was taken back can't have been done, or be in the batch.
pub spec fn skips_none(actions: [Action], done: Int) -> Bool {
  every index, action in actions {
    (action.previous() <= done or (index > 0 and action.previous() == actions[index - 1].serial))
      and not (action.previous() < done < action.serial)
      and every other in actions { not (action.previous() < other.serial < action.serial) }
  }
}

// Returns the answer to a request, followed by any pushes to other devices.
pub fn Server.handle(edit self, device: Str, request: Request) -> List<Outgoing> {
  spec user = user_of(device)

  // All that the server says is true, and hides no edit or deletion.
  claim every outgoing in result {
    @conversation.past.confirms(outgoing.reply.update())
      and outgoing.reply.update().head == @conversation.head()
  }

  // Only a send changes the conversation, and nobody else's part of it.
  claim request is :send(_) or identical(@conversation, old @conversation)
  claim leaves_others_alone(old @conversation, @conversation, device)
  claim if request is :send(actions) {
    posts_only(old @conversation, @conversation, device, actions)
  }

  // Every request is answered, with what it asked for.
  claim result.size > 0 and result[0].to == device
  claim answers(result[0].reply, device, request, @conversation)

  // A batch is carried out in full, unless it skips one of its device's actions.
  claim if request is :send(actions)
      and skips_none(actions, (old @conversation).last_applied(device)) {
    every action in actions { action.serial <= @conversation.last_applied(device) }
  }

  // Whoever is heard from gets a push for each later change, until the server crashes.
  claim @connected.has(device) and every other in old @connected { @connected.has(other) }
  claim if @conversation.head() != (old @conversation).head() {
    every other in old @connected {
      other == device or any outgoing in result { outgoing.to == other }
    }
  }

  claim every outgoing in result[1..] {
    if request is :sync(_, _, _, _) {
      outgoing.reply is :marker(_, _) and outgoing.to != device and user_of(outgoing.to) == user
    } else {
      announces(outgoing.reply, (old @conversation).head(), @conversation)
    }
  }

  // The furthest marker wins, and nobody moves or is told anyone else's.
  claim @last_read(user) == max((old self).last_read(user), request.last_read() else 0)
  claim every other: Text {
    other == user or @markers.get(other) == (old @markers).get(other)
  }

  claim every outgoing in result {
    if outgoing.reply.last_read() is some(last_read) {
      user_of(outgoing.to) == user and last_read == @last_read(user)
    }
  }

  // Her other devices get a push when it moves, and only then.
  claim if @last_read(user) > (old self).last_read(user) {
    every other in old @connected {
      other == device or user_of(other) != user or any outgoing in result { outgoing.to == other }
    }
  } else {
    request is :send(_) or result.size == 1
  }

  _ = @connected.add(device)
  match request {
    :send(actions) => @answer_send(device, actions)
    :fetch(span) => @answer_fetch(device, span)
    :sync(asked_at, since, page_size, last_read) => {
      @answer_sync(device, asked_at, since, page_size, last_read)
    }
  }
}

// Carries out a batch, acknowledges it, and pushes any changes to every other device.
fn Server.answer_send(edit self, device: Str, actions: [Action]) -> List<Outgoing> {
  claim posts_only(old @conversation, @conversation, device, actions)

  // Every other device that's connected is told of each change, with all the new messages.
  claim if @conversation.head() != (old @conversation).head() {
    every other in old @connected {
      other == device or any outgoing in result { outgoing.to == other }
    }
  }

  claim every outgoing in result[1..] {
    announces(outgoing.reply, (old @conversation).head(), @conversation)
  }

  before = @conversation.head()
  for action in actions { @conversation.apply(device, action) }

  after = @conversation.head()

  // Repeats are answered too, since the first acknowledgment may have been lost.
  copies = actions.filter_map(action => @conversation.subject(device, action))

  // The answer to a late send also confirms actions after its batch, so it covers those too. The
  // phone has had its answer for any before the batch.
  verdicts = @conversation.verdicts_from(device, actions.first()?.serial else 1)
  ack = Reply.ack(@conversation.last_applied(device), verdicts, @update(before.version, copies))
  var outgoing: List<Outgoing> = [Outgoing { to: device, reply: ack }]
  if after == before { return outgoing }

  push = Reply.push(@update(before.version, @messages_after(before.newest, after.newest)))
  @push_to(:all_other_devices, device, push, edit outgoing)
  outgoing
}

fn Server.answer_fetch(self, device: Str, span: Span) -> List<Outgoing> {
  page = @update(@conversation.head().version, @messages_after(span.first - 1, span.last))
  [Outgoing { to: device, reply: :page(page) }]
}

// Answers with what the device has missed. If it has read the furthest, its marker becomes its
// user's, and is pushed to her other devices.
fn Server.answer_sync(
  edit self,
  device: Str,
  asked_at: Tick,
  since: Head,
  page_size: PageSize,
  last_read: Size,
) -> List<Outgoing> {
  user = user_of(device)
  moves_marker = last_read > @last_read(user)
  if moves_marker { @markers[user] = last_read }

  head = @conversation.head()
  skipped = max(since.newest, head.newest - page_size)
  update = @update(since.version, @messages_after(skipped, head.newest))
  news = Reply.news(asked_at, @last_read(user), update)
  var outgoing: List<Outgoing> = [Outgoing { to: device, reply: news }]
  if not moves_marker { return outgoing }

  push = Reply.marker(last_read, @update(head.version, []))
  @push_to(:her_other_devices, device, push, edit outgoing)
  outgoing
}

type Audience = all_other_devices | her_other_devices

fn Audience.includes(self, sender: Str, device: Str) -> Bool {
  device != sender and match self {
    :all_other_devices => true
    :her_other_devices => user_of(device) == user_of(sender)
  }
}

// Adds a push for each connected device in the sender's audience.
fn Server.push_to(
  self,
  audience: Audience,
  sender: Str,
  push: Reply,
  edit outgoing: List<Outgoing>,
) {
  claim (old outgoing).is_prefix_of(outgoing)
  claim every sent in outgoing[(old outgoing).size..] {
    sent.reply == push and audience.includes(sender, sent.to)
  }

  claim every device in @connected {
    not audience.includes(sender, device) or any sent in outgoing { sent.to == device }
  }

  for device in @connected {
    if audience.includes(sender, device) { outgoing.push(Outgoing { to: device, reply: push }) }
  }
}

// Returns the messages after the first `skipped`, up to message `last`. A phone only names messages
// that the server has told it about, so both are in range.
fn Server.messages_after(self, skipped: Size, last: Size) -> [Message] {
  @conversation.messages[skipped..last]
}

fn Server.update(self, since: Version, messages: [Message]) -> Update {
  proved require every message in messages { @conversation.messages.get(message.id - 1) == message }
  claim @conversation.past.confirms(result)

  Update {
    head: @conversation.head(),
    since,
    messages,
    amendments: @conversation.amendments_since(since),
  }
}
