// Builds the values that several modules' tests need.
import ./protocol { Body, Amendment, Head, Message, Origin, Revision, Update, Version }
import ./stretches { Id }

// A message as it was first posted, in a conversation that began with nothing but posts.
pub fn post(id: Id, device: Str = "ann") -> Message {
  Message {
    id,
    origin: Origin { device, serial: id },
    revision: Revision { version: id, body: :posted("text {id}") },
  }
}

// A page that was read when the conversation had `newest` posts and no other changes.
pub fn page(messages: [Message], newest: Size) -> Update {
  Update { head: Head { version: newest, newest }, since: newest, messages }
}

// The answer to a new phone's first sync. Unlike a page, it covers every change from the start, so
// the phone catches up to it.
pub fn first_sync_answer(messages: [Message], newest: Size) -> Update {
  Update { ..page(messages, newest), since: 0 }
}

// The push that announces one edit or deletion.
pub fn push(id: Id, body: Body, version: Version, newest: Size) -> Update {
  amendment = Amendment { id, revision: Revision { version, body } }
  Update { head: Head { version, newest }, since: version - 1, amendments: [amendment] }
}
