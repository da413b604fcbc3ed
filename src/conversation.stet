// The server's copy of the conversation, which decides the order of everything. A crash keeps it.
import ./past { Past }
import ./protocol {
  Act, Action, Body, Amendment, Head, Message, Origin, Revision, Serial, Verdict, Version, user_of,
}
import ./stretches { Id }

pub type Conversation {
  pub readonly messages: List<Message> = [],
  // The message that each version changed. It has no text, so a deletion leaves none behind.
  pub readonly log: List<Id> = [],
  // The serial of each device's last action that was carried out.
  applied: Map<Text, Size> = Map(),
  posts: Map<Origin, Id> = Map(),
  // The device that last edited or deleted each message.
  editors: Map<Id, Text> = Map(),
  // How each device's edits came out, in order.
  verdicts: Map<Text, List<Verdict>> = Map(),
  pub readonly past: ProofOnly<Past> = proof_only(Past { at: [[]] }),
}
  claim every index, message in @messages { message.id == index + 1 }
  claim every message in @messages { @posts.get(message.origin) == message.id }
  claim every id in @log { id <= @messages.size }
  claim every message in @messages {
    1 <= message.revision.version <= @log.size and @log[message.revision.version - 1] == message.id
  }

  claim every message in @messages {
    message.origin.serial <= (@applied.get(message.origin.device) else 0)
  }

  claim every device, verdicts in @verdicts {
    every i, verdict in verdicts {
      verdict.serial <= (@applied.get(device) else 0)
        and every j in 0..i { verdicts[j].serial <= verdict.serial }
    }
  }

  // Nothing is posted twice, however often it's sent.
  claim every i in 0..@messages.size {
    every j in i + 1..@messages.size { @messages[i].origin != @messages[j].origin }
  }

  claim every message in @messages {
    message.revision.body is :posted(_) or @editors.has(message.id)
  }

  // The past starts empty, ends with the present, and is never rewritten.
  claim @past.had(Head {})
  claim @past.at.size == @log.size + 1 and @past.at[@log.size] == @messages
  claim @past.is_possible()
  claim every method { (old @past).leads_to(@past) }

pub fn Conversation.new() -> Conversation { Conversation {} }

pub fn Conversation.head(self) -> Head { Head { version: @log.size, newest: @messages.size } }

pub fn Conversation.last_applied(self, device: Str) -> Size { @applied.get(device) else 0 }

pub spec fn Conversation.has_given(self, device: Str, verdict: Verdict) -> Bool {
  @verdicts.get(device) is some(verdicts) and verdicts.has(verdict)
}

// Returns the verdicts on a device's edits, from serial `first` on.
pub fn Conversation.verdicts_from(self, device: Str, first: Serial) -> List<Verdict> {
  claim every verdict: Verdict {
    result.has(verdict) == (verdict.serial >= first and @has_given(device, verdict))
  }

  verdicts = @verdicts.get(device) else return []

  // The answer is a few of the newest, so looking from the end beats a binary search.
  before = verdicts.find_last_where(verdict => verdict.serial < first) else return verdicts
  verdicts[before + 1..]
}

// Whether a message's text is another device's edit, which is newer than version `seen`.
pub spec fn Conversation.clashes(self, message: Message, device: Str, seen: Int) -> Bool {
  message.revision.body is :edited(_)
    and @editors.get(message.id) != device
    and message.revision.version > seen
}

// What an action makes a message say, or none if it has to leave that message alone.
pub spec fn Conversation.new_body(self, message: Message, device: Str, action: Action) -> Body? {
  if message.origin.author() != user_of(device) or message.revision.body is :deleted { return none }
  match action.act {
    :edit(id, text) if id == message.id and not @clashes(message, device, action.seen) => {
      :edited(text)
    }
    :delete(id) if id == message.id => :deleted
    else => none
  }
}

// Carries out an action if it's its device's next. So a repeat does nothing, and an old edit that
// arrives late can't replace a newer one. An amendment that's dropped or turned down still counts
// as dealt with, so that it can't hold up its device's later actions.
pub fn Conversation.apply(edit self, device: Str, action: Action) {
  spec is_next = action.serial == (old self).last_applied(device) + action.skipped_serials + 1
  claim if not is_next { identical(self, old self) }
  claim if is_next { @last_applied(device) == action.serial }
  claim every other: Text {
    other == device or @last_applied(other) == (old self).last_applied(other)
  }

  // A post goes at the end, with its device and its text.
  claim @messages.size == (old @messages).size + Int(is_next and action.act is :post(_))
  claim if is_next and action.act is :post(text) {
    @messages.last() is some(message)
      and message.origin.device == device
      and message.origin.serial == action.serial
      and message.revision.body == :posted(text)
  }

  // Rule 5: only its author amends a message, and nobody amends a deleted one.
  claim every index, was in old @messages {
    @messages[index].origin == was.origin
      and (@messages[index] == was
        or (was.origin.author() == user_of(device) and was.revision.body is not :deleted))
  }

  // A valid edit or deletion is carried out as a new version of the message that it names, and
  // changes no other.
  claim every index, was in old @messages {
    if is_next and (old self).new_body(was, device, action) is some(body) {
      @messages[index].revision.body == body
        and @messages[index].revision.version == (old @log).size + 1
        and @editors.get(was.id) == device
    } else {
      @messages[index] == was and @editors.get(was.id) == (old @editors).get(was.id)
    }
  }

  // Rule 8: an edit never overwrites another device's edit that its own device hadn't heard of.
  claim every index, was in old @messages {
    if was.revision.body is :edited(_)
        and @messages[index] != was
        and action.act is not :delete(_) {
      (old @editors).get(was.id) == device or was.revision.version <= action.seen
    }
  }

  // Each edit gets one verdict, with the version that shows how it came out. Just those that clash
  // are turned down, and no verdict is lost.
  claim every other: Text, verdict: Verdict {
    @has_given(other, verdict)
      == ((old self).has_given(other, verdict)
        or (is_next
          and other == device
          and verdict.serial == action.serial
          and action.act is :edit(id, _)
          and (old @messages).get(id - 1) is some(was)
          and verdict.version == @messages[id - 1].revision.version
          and verdict.is_turned_down
            == (was.origin.author() == user_of(device)
              and (old self).clashes(was, device, action.seen))))
  }

  claim @log.size == (old @log).size + Int(@messages != old @messages)

  if action.previous() != @last_applied(device) { return }
  @applied[device] = action.serial
  match action.act {
    :post(text) => @post(Origin { device, serial: action.serial }, text)
    :edit(id, text) => {
      ruling = @ruling_on_edit(device, id, action.seen)
      if ruling is :carry_out { @amend(device, id, :edited(text)) }
      @record_verdict(device, action.serial, id, is_turned_down: ruling is :turn_down)
    }
    :delete(id) => if @may_amend(device, id) { @amend(device, id, :deleted) }
  }
}

// Adds a message at the end, as the next version.
fn Conversation.post(edit self, take origin: Origin, text: Str) {
  proved require @applied.get(origin.device) == origin.serial
  proved require every message in @messages { message.origin != origin }

  id = @messages.size + 1
  @log.push(id)
  revision = Revision { version: @log.size, body: :posted(text) }
  @posts[origin] = id
  @messages.push(Message { id, origin, revision })
  @past = proof_only(@past.then(@messages))
}

// Gives a message a new body, as the next version.
fn Conversation.amend(edit self, device: Str, id: Id, body: Body) {
  proved require body is not :posted(_) and @may_amend(device, id)

  @log.push(id)
  @messages[id - 1].revision = Revision { version: @log.size, body }
  @editors[id] = device
  @past = proof_only(@past.then(@messages))
}

// Records how an edit came out, for its device's acknowledgments. It has to come after `amend`,
// since it takes the version that the message has now.
fn Conversation.record_verdict(
  edit self,
  device: Str,
  serial: Serial,
  id: Id,
  is_turned_down: Bool,
) {
  proved require @applied.get(device) == serial

  message = @messages.get(id - 1) else return
  verdict = Verdict { serial, version: message.revision.version, is_turned_down }
  @verdicts.get_or_insert(device, []).push(verdict)
}

fn Conversation.may_amend(self, device: Str, id: Id) -> Bool {
  @messages.get(id - 1) is some(message) and message.may_be_amended_by(user_of(device))
}

// What becomes of an edit. Its user is shown one that's turned down, and not one that's dropped.
type Ruling = carry_out | turn_down | drop

fn Conversation.ruling_on_edit(self, device: Str, id: Id, seen: Version) -> Ruling {
  if not @may_amend(device, id) { return :drop }
  if @has_unheard_edit(device, id, seen) { :turn_down } else { :carry_out }
}

// Only the last edit matters. If it's this device's own, the device had heard of those before it.
fn Conversation.has_unheard_edit(self, device: Str, id: Id, seen: Version) -> Bool {
  revision = @messages[id - 1].revision
  revision.body is :edited(_) and revision.version > seen and @editors[id] != device
}

// Returns the message that an action posted or named, as it is now.
pub fn Conversation.subject(self, device: Str, action: Action) -> Message? {
  claim if result is some(message) { @messages.has(message) }
  claim every message in @messages {
    if action.act is :post(_) and message.origin == Origin { device, serial: action.serial } {
      result == message
    }
  }

  id = match action.act {
    :post(_) => try @posts.get(Origin { device, serial: action.serial })
    :edit(id, _) | :delete(id) => id
  }

  @messages.get(id - 1)
}

// Returns the last amendment of each message that was edited or deleted after version `since`.
pub fn Conversation.amendments_since(self, since: Version) -> List<Amendment> {
  claim every message in @messages {
    if message.revision.version > since and message.revision.body is not :posted(_) {
      result.has(Amendment { id: message.id, revision: message.revision })
    }
  }

  claim every amendment in result {
    @messages.get(amendment.id - 1)?.revision == amendment.revision
  }

  var amendments = List<Amendment>()
  for index in since..@log.size {
    invariant every message in @messages {
      if since < message.revision.version <= index and message.revision.body is not :posted(_) {
        amendments.has(Amendment { id: message.id, revision: message.revision })
      }
    }

    id = @log[index]
    revision = @messages[id - 1].revision
    if revision.version == index + 1 and revision.body is not :posted(_) {
      amendments.push(Amendment { id, revision })
    }
  }

  amendments
}
