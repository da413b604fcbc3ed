// What a phone keeps on its disk: the history, what it has yet to send, and how far its user has
// read. Each method stands for one transaction, so a crash falls between two calls.
import ./history { History, only_advances }
import ./past { Past }
import ./protocol { Act, Action, Origin, Update }
import ./stretches { Id }
import ./unread { Unread }

pub type Account {
  pub readonly user: Text,
  pub readonly history: History = History.new(),
  // What the user has done that the server hasn't confirmed, oldest first.
  pub readonly outbox: List<Action> = [],
  pub readonly last_serial: Size = 0,
  pub readonly last_read: Size = 0,
  // All that the user has ever done, in the order of its serials.
  pub readonly acts: ProofOnly<List<Act>> = proof_only([]),
}
  claim @acts.size == @last_serial
  claim every action in @outbox { @acts.get(action.serial - 1) == action.act }
  claim every method except [queue] { @acts == old @acts }

  // No message that the user ever sent has gone missing.
  claim every index, act in @acts {
    if act is :post(_) {
      (any action in @outbox { action.serial == index + 1 })
        or holds_copy(@history, @user, index + 1)
    }
  }

  // A message is never both in the outbox and in the history, or twice in the outbox.
  claim every action in @outbox {
    if action.act is :post(_) { not holds_copy(@history, @user, action.serial) }
  }

  claim every i in 0..@outbox.size {
    every j in i + 1..@outbox.size { @outbox[i].serial < @outbox[j].serial }
  }

  // No serial is used again.
  claim every action in @outbox { action.serial <= @last_serial }
  claim every _, origin in @history.messages.origins {
    origin.author != @user or origin.serial <= @last_serial
  }

  // A message only leaves the outbox once the history has the server's copy.
  claim every method {
    every action in old @outbox {
      if action.act is :post(_) {
        @outbox.has(action) or holds_copy(@history, @user, action.serial)
      }
    }
  }

  claim every method { only_advances(old @history.messages, @history.messages) }

  // Only reading moves the read marker, and never back, or past what the phone has heard of.
  claim @last_read <= @history.latest.newest
  claim every method { @last_read >= old @last_read }
  claim every method except [mark_read] { @last_read == old @last_read }

pub spec fn holds_copy(history: History, user: Str, serial: Int) -> Bool {
  any _, origin in history.messages.origins { origin.author == user and origin.serial == serial }
}

pub table Refusal | reason: Str {
  not_held        | "that message isn't on this phone"
  not_yours       | "that message is someone else's"
  already_deleted | "that message has been deleted"
}

pub fn Account.new(user: Str) -> Account {
  claim result.last_read == 0

  Account { user }
}

fn Account.refusal_to_change(self, id: Id) -> Refusal? {
  message = @history.messages.get(id) else return :not_held
  if message.origin.author != @user { return :not_yours }
  if message.revision.body is :deleted { :already_deleted } else { none }
}

// Puts what the user did in the outbox.
pub fn Account.queue(edit self, act: Act) {
  claim if act is :post(_) { succeeds }
  claim if act is :revise(id, _) | :delete(id) {
    succeeds
      == (@history.messages.get(id) is some(message)
        and message.origin.author == @user
        and message.revision.body is not :deleted)
  }

  claim @acts == if succeeds { old @acts + [act] } else { old @acts }
  claim if succeeds {
    @outbox == old @outbox + [Action { serial: @last_serial, act }]
  }

  if act is :revise(id, _) | :delete(id) and @refusal_to_change(id) is some(refusal) {
    fail refusal
  }

  @last_serial += 1
  @acts = proof_only(@acts + [act])
  @outbox.push(Action { serial: @last_serial, act })
}

// Applies an update, and matches the user's pending messages with the server's copies in it. A copy
// counts however it came, so a lost acknowledgment can't leave a message showing twice.
pub fn Account.receive(edit self, update: Update) {
  // The server can't have a message of this user's that the phone never sent.
  require every message in update.messages {
    message.origin.author != @user or message.origin.serial <= @last_serial
  }

  claim every past: Past {
    if past.is_possible() and past.confirms(update) and (old @history).follows(past) {
      @history.follows(past)
    }
  }

  @history.apply(update)
  if @outbox.is_empty() { return }

  copies = Set.of(update.messages.map(message => @history.messages.origins[message.id]))
  prove every message in update.messages { copies.has(@history.messages.origins[message.id]) }
  prove every id, origin in @history.messages.origins {
    copies.has(origin) or (old @history).messages.origins.get(id) == origin
  }

  @outbox.retain(action => not copies.has(Origin { author: @user, serial: action.serial }))
}

// Drops the edits and deletions that the server has carried out. Posts wait for their copies.
pub fn Account.acknowledge(edit self, last_applied: Size) {
  claim every action in old @outbox {
    @outbox.has(action) == (action.serial > last_applied or action.act is :post(_))
  }

  @outbox.retain(action => action.serial > last_applied or action.act is :post(_))
}

// Marks everything that the phone knows of as read, including what's in its gaps.
pub fn Account.mark_read(edit self) {
  claim @last_read == @history.latest.newest

  // Nothing that was on the screen can turn up as unread later.
  claim every id, _ in @history.messages.origins { id <= @last_read }

  @last_read = @history.latest.newest
}

pub fn Account.unread(self) -> Unread { unread.count(@history, @user, @last_read) }
