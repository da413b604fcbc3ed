// The rules that the server follows. It only speaks when a request arrives, and never retries.
import ./conversation { Conversation }
import ./protocol { Action, Head, Message, Reply, Request, Update, Version }

pub type Server {
  pub readonly conversation: Conversation = Conversation.new(),
  // Those who get pushes: everyone who has been heard from since the last crash.
  connected: Set<Text> = Set(),
}
  // Nothing, even a crash, takes back what has happened.
  claim every method { (old @conversation.past).leads_to(@conversation.past) }

pub data Outgoing { to: Text, reply: Reply }

pub fn Server.new() -> Server { Server {} }

pub fn Server.crash(edit self) {
  claim identical(@conversation, old @conversation)

  @connected.clear()
}

// Whether every message that's new or changed is this user's own.
pub spec fn leaves_others_alone(before: Conversation, after: Conversation, user: Str) -> Bool {
  before.messages.size <= after.messages.size
    and (every index, was in before.messages { after.messages[index].origin == was.origin })
    and (every index, message in after.messages {
      message.origin.author == user or before.messages.get(index) == message
    })
    and every other: Text {
      other == user or after.last_applied(other) == before.last_applied(other)
    }
}

pub fn Server.handle(edit self, user: Str, request: Request) -> List<Outgoing> {
  // All that the server says is true, and hides no edit or deletion.
  claim every outgoing in result {
    @conversation.past.confirms(outgoing.reply.update())
      and outgoing.reply.update().head == @conversation.head()
  }

  // Only a send changes the conversation, and nobody else's part of it.
  claim request is :send(_) or identical(@conversation, old @conversation)
  claim leaves_others_alone(old @conversation, @conversation, user)

  _ = @connected.add(user)
  head = @conversation.head()
  reply: Reply = match request {
    :send(actions) => return @carry_out(user, actions)
    :fetch(span) => :page(@update(head.version, @messages_after(span.first - 1, span.last)))
    :sync(since, page_size) => {
      skipped = max(since.newest, head.newest - page_size)
      :news(@update(since.version, @messages_after(skipped, head.newest)))
    }
  }

  [Outgoing { to: user, reply }]
}

fn Server.carry_out(edit self, author: Str, actions: [Action]) -> List<Outgoing> {
  before = @conversation.head()
  for action in actions {
    invariant (old @conversation.past).leads_to(@conversation.past)
    invariant leaves_others_alone(old @conversation, @conversation, author)

    @conversation.apply(author, action)
  }

  after = @conversation.head()

  // Repeats are answered too, since the first acknowledgment may have been lost.
  copies = actions.filter_map(action => @conversation.subject(author, action))
  ack = Reply.ack(@conversation.last_applied(author), @update(before.version, copies))
  var outgoing: List<Outgoing> = [Outgoing { to: author, reply: ack }]
  if after == before { return outgoing }

  push = Reply.push(@update(before.version, @messages_after(before.newest, after.newest)))
  for user in @connected {
    if user != author { outgoing.push(Outgoing { to: user, reply: push }) }
  }

  outgoing
}

// Returns the messages after the first `skipped`, up to message `last`. A phone only names messages
// that the server has told it about, so both are in range.
fn Server.messages_after(self, skipped: Size, last: Size) -> [Message] {
  @conversation.messages[skipped..last]
}

fn Server.update(self, since: Version, messages: [Message]) -> Update {
  proved require every message in messages { @conversation.messages.get(message.id - 1) == message }
  claim @conversation.past.confirms(result)

  Update {
    head: @conversation.head(),
    since,
    messages,
    changes: @conversation.changes_since(since),
  }
}
