// What a phone keeps on its disk: the history, what it has yet to send, and how far its user has
// read. Each method stands for one transaction, so a crash falls between two calls.
import ./history { History, only_advances }
import ./outbox { Outbox, gained_only, lost_only_newest_post }
import ./past { Past }
import ./protocol { Act, Action, Serial, Update, Verdict, Version, user_of }
import ./stretches { Id }
import ./unread { Unread }

pub type Account {
  pub readonly device: Text,
  pub readonly history: History = History.new(),
  pub readonly outbox: Outbox = Outbox.new(),
  pub readonly last_read: Size = 0,
  // The serial of this phone's latest edit or deletion of each message.
  last_amendments: Map<Id, Serial> = Map(),
  // The messages that the user has deleted on this phone, whether or not the server knows yet.
  deleted: Set<Id> = Set(),
  // The words of the edits that were turned down, until the user reads or tries again.
  kept_words: Map<Id, Text> = Map(),
}
  claim every method except [queue] { @outbox.acts == old @outbox.acts }

  // No message that this phone ever sent has gone missing, unless it was taken back.
  claim every index, act in @outbox.acts {
    if act is :post(_) {
      (any post in @outbox.posts { post.serial == index + 1 })
        or holds_copy(@history, @device, index + 1)
        or @outbox.taken_back.has(index + 1)
    }
  }

  // A message is never both in the outbox and in the history.
  claim every post in @outbox.posts { not holds_copy(@history, @device, post.serial) }

  // Once a message has been deleted on this phone, the phone never takes another amendment of it.
  claim every id: Id { @deleted.has(id) == @outbox.acts.has(:delete(id)) }
  claim every index, act in @outbox.acts {
    if act is :edit(id, _) | :delete(id) {
      every earlier in 0..index { @outbox.acts[earlier] != :delete(id) }
    }
  }

  // Only an acknowledgment ends a pending edit or deletion.
  claim every method except [acknowledge] {
    every amendment in old @outbox.amendments {
      any kept in @outbox.amendments { kept.serial == amendment.serial }
    }
  }

  // A deletion stays pending until the phone shows the message as deleted.
  claim every index, act in @outbox.acts {
    if act is :delete(id) {
      (any amendment in @outbox.amendments { amendment.serial == index + 1 })
        or @history.messages.revisions.get(id)?.body == :deleted
    }
  }

  // No serial is used again.
  claim every _, origin in @history.messages.origins {
    origin.device != @device or origin.serial <= @outbox.last_serial
  }

  // A message only leaves the outbox once the history has the server's copy, or by an unsend.
  claim every method except [unsend] {
    every post in old @outbox.posts {
      @outbox.posts.has(post) or holds_copy(@history, @device, post.serial)
    }
  }

  claim every method except [unsend] { identical(@outbox.taken_back, old @outbox.taken_back) }
  claim every method { only_advances(old @history.messages, @history.messages) }

  // Words are kept for a message only if they're those of this phone's latest amendment of it.
  claim every index, act in @outbox.acts {
    if act is :edit(id, _) | :delete(id) { (@last_amendments.get(id) else 0) >= index + 1 }
  }

  claim every id, serial in @last_amendments {
    @outbox.acts.get(serial - 1) is some(:edit(amended, _) | :delete(amended)) and amended == id
  }

  claim every id, text in @kept_words {
    @last_amendments.get(id) is some(serial) and @outbox.acts.get(serial - 1) == :edit(id, text)
  }

  claim every method except [queue, acknowledge, mark_read] {
    identical(@kept_words, old @kept_words)
  }

  // Only reading, here or on another device, moves the read marker, and never back, or past what
  // the phone has heard of.
  claim @last_read <= @history.latest.newest
  claim every method { @last_read >= old @last_read }
  claim every method except [mark_read, share_marker] { @last_read == old @last_read }

pub spec fn holds_copy(history: History, device: Str, serial: Int) -> Bool {
  any _, origin in history.messages.origins { origin.device == device and origin.serial == serial }
}

pub table Refusal | reason: Str {
  not_held        | "that message isn't on this phone"
  not_yours       | "that message is someone else's"
  already_deleted | "that message has been deleted"
  being_deleted   | "that message is already being deleted"
}

pub fn Account.new(device: Str) -> Account {
  claim result.last_read == 0

  Account { device }
}

pub fn Account.user(self) -> Str { user_of(@device) }

// Why this phone can't edit or delete a message now, or none if it can.
pub fn Account.refusal_to_amend(self, id: Id) -> Refusal? {
  message = @history.messages.get(id) else return :not_held
  if message.origin.author() != @user() { return :not_yours }
  if message.revision.body is :deleted { return :already_deleted }
  if @deleted.has(id) { :being_deleted } else { none }
}

// Puts what the user did in the outbox.
pub fn Account.queue(edit self, act: Act) {
  claim if act is :post(_) { succeeds }
  claim if act is :edit(id, _) | :delete(id) {
    succeeds
      == (@history.messages.get(id) is some(message)
        and message.origin.author() == @user()
        and message.revision.body is not :deleted
        and not (old @outbox.acts).has(:delete(id)))
  }

  claim if succeeds {
    gained_only(old @outbox, @outbox, act)
  } else {
    identical(@outbox, old @outbox)
  }

  // An edit says just what the phone had heard of its message when it was made.
  claim if succeeds and act is :edit(id, _) {
    @outbox.amendments.last()?.seen == @history.messages.revisions.get(id)?.version
  }

  // Amending a message drops the words that were kept for it, and no others.
  claim every other: Id {
    @kept_words.get(other)
      == if succeeds and act is :edit(id, _) | :delete(id) and id == other {
        none
      } else {
        (old @kept_words).get(other)
      }
  }

  var seen: Version = 0
  if act is :edit(id, _) | :delete(id) {
    if @refusal_to_amend(id) is some(refusal) { fail refusal }
    seen = @history.messages.revisions[id].version
    @last_amendments[id] = @outbox.last_serial + 1
    _ = @kept_words.swap_remove(id)
    if act is :delete(_) { _ = @deleted.add(id) }
  }

  @outbox.add(act, seen)
}

pub fn Account.unsend(edit self) {
  claim succeeds == (old @outbox).can_unsend()
  claim if succeeds { lost_only_newest_post(old @outbox, @outbox) }
  claim if fails { identical(self, old self) }
  claim identical(self, Account { ..old self, outbox: @outbox })

  @outbox.unsend()
}

// Saves that a batch is leaving before it does, so that a crash can't make it seem unsent.
pub fn Account.send(edit self, limit: Size) -> List<Action> { @outbox.send(limit) }

// Applies an update, and matches this phone's pending messages with the server's copies in it. A
// copy counts however it came, so a lost acknowledgment can't leave a message showing twice.
pub fn Account.receive(edit self, update: Update) {
  // The server can't have a message from this phone that it never sent.
  require every message in update.messages {
    message.origin.device != @device or message.origin.serial <= @outbox.last_serial
  }

  claim @history.has_heard(update)
  claim every past: Past {
    if past.is_possible() and past.confirms(update) and (old @history).follows(past) {
      @history.follows(past)
    }
  }

  @history.apply(update)
  if @outbox.is_empty() { return }

  origins = update.messages.map(message => @history.messages.origins[message.id])
  serials = origins.filter(origin => origin.device == @device).map(origin => origin.serial)
  prove every origin in origins { origin.device != @device or serials.has(origin.serial) }
  prove every id, origin in @history.messages.origins {
    origins.has(origin) or (old @history).messages.origins.get(id) == origin
  }

  @outbox.drop_posts(serials)
}

// Whether an edit was turned down, and is still this phone's latest amendment of its message.
fn Account.is_line_due(self, action: Action, verdicts: [Verdict]) -> Bool {
  action.act is :edit(id, _)
    and @last_amendments.get(id) == action.serial
    and verdicts.any(verdict => verdict.serial == action.serial and verdict.is_turned_down)
}

// Whether the message that an action names already shows how it came out.
fn Account.shows_outcome(self, action: Action, verdicts: [Verdict]) -> Bool {
  match action.act {
    :edit(id, _) => @history.messages.revisions.get(id) is some(held)
      and verdicts.any(
        verdict => verdict.serial == action.serial and verdict.version <= held.version
      )
    :delete(id) => @history.messages.revisions.get(id)?.body == :deleted
    :post(_) => false
  }
}

// Returns the serial up to which edits and deletions can stop being pending. They go in order, so
// it stops at the first that would leave the screen with no sign of how it came out.
fn Account.last_settled(self, last_applied: Size, verdicts: [Verdict]) -> Size {
  claim result <= last_applied
  claim every action in @outbox.amendments {
    action.serial > result or @shows_outcome(action, verdicts) or @is_line_due(action, verdicts)
  }

  claim result == last_applied or any action in @outbox.amendments {
    action.serial == result + 1
      and not @shows_outcome(action, verdicts)
      and not @is_line_due(action, verdicts)
  }

  for action in @outbox.amendments {
    if action.serial > last_applied { break }
    if not @shows_outcome(action, verdicts) and not @is_line_due(action, verdicts) {
      return action.serial - 1
    }
  }

  last_applied
}

spec fn turns_down(verdicts: [Verdict], action: Action) -> Bool {
  any verdict in verdicts { verdict.serial == action.serial and verdict.is_turned_down }
}

// Drops the edits and deletions that the server has dealt with and that the phone can show, and
// keeps the words of those that were turned down. Posts wait for their copies.
pub fn Account.acknowledge(edit self, last_applied: Size, verdicts: [Verdict]) {
  claim @outbox.posts == old @outbox.posts

  // Rule 12: an edit that stops being pending has its outcome on the screen.
  claim every action in old @outbox.amendments {
    if not @outbox.amendments.has(action) and action.act is :edit(id, text) {
      @kept_words.get(id) == text or any verdict in verdicts {
        verdict.serial == action.serial
          and @history.messages.revisions.get(id) is some(held)
          and held.version >= verdict.version
      }
    }
  }

  // An action stays just if it, or an earlier one, hasn't been dealt with or can't be shown.
  claim every action in old @outbox.amendments {
    @outbox.amendments.has(action)
      == (action.serial > last_applied or any earlier in old @outbox.amendments {
        earlier.serial <= action.serial
          and not (old self).shows_outcome(earlier, verdicts)
          and not (old self).is_line_due(earlier, verdicts)
      })
  }

  // The words of a turned-down edit are kept as it stops being pending, unless the phone has
  // amended that message since. No others are added, and none are lost.
  claim every action in old @outbox.amendments {
    if not @outbox.amendments.has(action)
        and turns_down(verdicts, action)
        and action.act is :edit(id, text)
        and @last_amendments.get(id) == action.serial {
      @kept_words.get(id) == text
    }
  }

  claim every id, text in old @kept_words { @kept_words.get(id) == text }
  claim every id, _ in @kept_words {
    (old @kept_words).has(id) or any action in old @outbox.amendments {
      not @outbox.amendments.has(action)
        and turns_down(verdicts, action)
        and @last_amendments.get(id) == action.serial
    }
  }

  last = @last_settled(last_applied, verdicts)
  for index, action in @outbox.amendments {
    invariant every i in 0..index {
      if (old self).is_line_due(@outbox.amendments[i], verdicts)
          and @outbox.amendments[i].act is :edit(id, text) {
        @kept_words.get(id) == text
      }
    }

    invariant every id, _ in @kept_words {
      (old @kept_words).has(id) or any done in @outbox.amendments {
        done.serial <= last
          and (old self).is_line_due(done, verdicts)
          and @last_amendments.get(id) == done.serial
      }
    }

    if action.serial > last { break }
    if action.act is :edit(id, text) and @is_line_due(action, verdicts) { @kept_words[id] = text }
  }

  @outbox.drop_amendments(last)
}

// Returns the turned-down edits to show, in message order. A deletion hides one for good, whether
// the phone hears of it before or after the edit is turned down.
pub fn Account.turned_down_edits(self) -> List<(Id, Text)> {
  claim every (id, text) in result {
    @kept_words.get(id) == text and @history.messages.revisions.get(id)?.body != :deleted
  }

  claim every id, text in @kept_words {
    @history.messages.revisions.get(id)?.body == :deleted or result.has((id, text))
  }

  claim every i in 1..result.size { result[i - 1].0 < result[i].0 }

  ids = @kept_words.keys().filter(id => @history.messages.revisions[id].body is not :deleted)
  ids.sorted().map(id => (id, @kept_words[id]))
}

// Marks everything that the phone knows of as read, including what's in its gaps.
pub fn Account.mark_read(edit self) {
  claim @last_read == @history.latest.newest and @kept_words.is_empty()

  // Nothing that was on the screen can turn up as unread later.
  claim every id, _ in @history.messages.origins { id <= @last_read }

  @last_read = @history.latest.newest
  @kept_words = Map()
}

// Takes the marker that the user's devices share, unless this one has read further.
pub fn Account.share_marker(edit self, last_read: Size) {
  // A marker comes with an update, which says that there are that many messages.
  require last_read <= @history.latest.newest
  claim @last_read == max(old @last_read, last_read)

  @last_read = max(@last_read, last_read)
}

pub fn Account.unread(self) -> Unread { unread.count(@history, @user(), @last_read) }
