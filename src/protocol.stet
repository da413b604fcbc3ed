// What the server and the phones say to each other, and the words that all the code uses for it.
//
// A `user` is a person's name, such as "ann", and a `device` is a device's, such as "ann/laptop".
// A *change* is a post, an edit or a deletion. An *amendment* is an edit or a deletion.
import ./stretches { Id, Span }

// The server counts every change. A version is that count at some moment.
pub type Version = Int where it >= 0

// Whose device this is. A user's first device has her name, and her others are like "ann/laptop".
pub fn user_of(device: Str) -> Str {
  claim result.bytes.is_prefix_of(device.bytes) and not result.bytes.has('/')
  claim result.size == device.size or device.bytes[result.size] == '/'

  device.cut('/').0
}

// Each phone counts what its user does, from 1. A post is recognized by its device and this number,
// and never by its text, since people often say the same thing twice.
pub type Serial = Int where it >= 1

pub type Body = posted(Text) | edited(Text) | deleted

// What a message says, as of the change that made it say so.
pub data Revision { version: Version, body: Body }

// The part of a message that never changes.
pub data Origin { device: Text, serial: Serial }

pub fn Origin.author(self) -> Str { user_of(@device) }

pub data Message { id: Id, origin: Origin, revision: Revision }

pub fn Message.may_be_amended_by(self, user: Str) -> Bool {
  @origin.author() == user and @revision.body is not :deleted
}

// An edit or a deletion that the server has carried out. It doesn't say who wrote the message, so
// it isn't enough to show it.
pub data Amendment { id: Id, revision: Revision }

// How far the conversation had got at some moment. `newest` is 0 if there were no messages.
pub data Head { version: Version = 0, newest: Size = 0 }

// Everything that the server sends has this form, so a phone has only one way to learn anything.
// `messages` and `amendments` are as they stood at `head`. Between them, they have every message
// that was edited or deleted after version `since`.
pub data Update {
  head: Head,
  since: Version,
  messages: List<Message> = [],
  amendments: List<Amendment> = [],
} where every message in messages { message.id <= head.newest }

// Something that a user does to the conversation.
pub type Act = post(Text) | edit(Id, Text) | delete(Id)

pub data Action {
  serial: Serial,
  act: Act,
  // For an edit or a deletion, the version of the message that its phone held at the time.
  seen: Version = 0,
  // How many serials just before this one were taken back, so that the server won't wait for them.
  skipped_serials: Size = 0,
}

// The serial of the action that has to be carried out first, or 0 if there's none.
pub fn Action.previous(self) -> Int { @serial - 1 - @skipped_serials }

// What the server made of an edit. `version` is the one that its message had just afterward, which
// is the edit's own, or that of the edit or the deletion that it lost to.
pub data Verdict { serial: Serial, version: Version, is_turned_down: Bool }

// Simulated time.
pub type Tick = Int where it >= 0

pub type PageSize = Int where it >= 1, "must be at least 1"

pub type Request =
  | send(List<Action>)
  | fetch(Span)
  // Asks for every missed amendment, but only the newest messages. A retry has the same `asked_at`.
  | sync(asked_at: Tick, since: Head, PageSize, last_read: Size)

// The device's read marker, if the request has it.
pub spec fn Request.last_read(self) -> Size? {
  if self is :sync(_, _, _, last_read) { last_read } else { none }
}

pub type Reply =
  // It has a verdict on each edit from the start of the send up to `last_applied`. If the send was
  // late, that can be past its end, and the update needn't show how those later actions came out.
  | ack(last_applied: Size, List<Verdict>, Update)
  | page(Update)
  // Answers the sync that was first asked at that tick.
  | news(asked_at: Tick, last_read: Size, Update)
  // Announces what another device has just done to the conversation.
  | push(Update)
  // Announces that the user has read further on another device. It travels as a push.
  | marker(last_read: Size, Update)

pub fn Reply.update(self) -> read Update {
  match self {
    :ack(_, _, update) | :page(update) | :news(_, _, update) => update
    :push(update) | :marker(_, update) => update
  }
}

// The user's read marker on the server, if the reply has it.
pub fn Reply.last_read(self) -> Size? {
  match self {
    :news(_, last_read, _) | :marker(last_read, _) => last_read
    :ack(_, _, _) | :page(_) | :push(_) => none
  }
}
