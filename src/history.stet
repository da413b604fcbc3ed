// A phone's copy of the conversation. Updates may reach it late, twice or never.
import ./protocol { Head, Message, Origin, Revision, Update, Version }
import ./stretches { Id, Stretches }

// The messages that a phone has fetched, and the edits and deletions that it has heard of.
pub type Messages {
  pub readonly stretches: Stretches = Stretches.new(),
  pub readonly origins: Map<Int, Origin> = Map(),
  // This also has messages that haven't been fetched, since a page from before the change may
  // still be on its way.
  pub readonly revisions: Map<Int, Revision> = Map(),
}
  // The stretches are exactly the messages that were fetched.
  claim every id: Int { @stretches.holds(id) == @origins.has(id) }
  claim every id, _ in @origins { @revisions.has(id) }

// Whether what's kept for a message is at least as recent as `heard`. A deletion is final.
pub spec fn is_as_recent(kept: Revision?, heard: Revision) -> Bool {
  kept is some(revision) and (revision.body is :deleted or revision.version >= heard.version)
}

// Whether nothing that was known is lost: a message only changes to a later version, and never
// after it has been deleted.
pub spec fn only_advances(before: Messages, after: Messages) -> Bool {
  (every id, origin in before.origins { after.origins.get(id) == origin })
    and every id, was in before.revisions {
      after.revisions.get(id) is some(now)
        and (now == was or (was.body is not :deleted and now.version > was.version))
    }
}

fn supersedes(heard: Revision, kept: Revision) -> Bool {
  kept.body is not :deleted and heard.version > kept.version
}

fn Messages.revise(edit self, id: Id, revision: Revision) {
  claim only_advances(old self, self)
  claim is_as_recent(@revisions.get(id), revision)
  claim identical(@origins, old @origins)

  if @revisions.get(id) is some(kept) and not supersedes(revision, kept) { return }
  @revisions[id] = revision
}

fn Messages.add(edit self, message: Message) {
  claim only_advances(old self, self)
  claim is_as_recent(@revisions.get(message.id), message.revision)
  claim every id: Int {
    @origins.has(id) == (id == message.id or (old @origins).has(id))
  }

  @revise(message.id, message.revision)
  if @origins.has(message.id) { return }
  @origins[message.id] = message.origin
  @stretches.add(message.id)
}

// Returns a message if it has been fetched.
pub fn Messages.get(self, id: Id) -> Message? {
  claim (result is not none) == @origins.has(id)
  claim if result is some(message) {
    message.id == id
      and @origins.get(id) == message.origin
      and @revisions.get(id) == message.revision
  }

  Message { id, origin: try @origins.get(id), revision: @revisions[id] }
}

pub type History {
  pub readonly messages: Messages = Messages {},
  // Every edit and deletion up to here has been applied.
  pub readonly synced: Head = Head {},
  // The furthest that the phone knows the server to have got.
  pub readonly latest: Head = Head {},
}
  claim @synced.version <= @latest.version and @synced.newest <= @latest.newest
  claim every id, _ in @messages.origins { 1 <= id <= @latest.newest }

  // A late page never restores deleted text or undoes a newer edit.
  claim every method { only_advances(old @messages, @messages) }

pub fn History.new() -> History { History {} }

// Whether the phone knows that it has missed a change.
pub fn History.is_behind(self) -> Bool { @synced.version < @latest.version }

pub fn History.apply(edit self, update: Update) {
  // A change is kept whether or not its message has been fetched.
  claim every change in update.changes {
    is_as_recent(@messages.revisions.get(change.id), change.revision)
  }

  claim every message in update.messages {
    is_as_recent(@messages.revisions.get(message.id), message.revision)
  }

  // A message counts as fetched only if it has arrived.
  claim every id: Int {
    @messages.origins.has(id)
      == ((old @messages).origins.has(id) or any message in update.messages { message.id == id })
  }

  claim every id, origin in @messages.origins {
    (old @messages).origins.has(id) or update.messages.any(message => message.origin == origin)
  }

  @latest = Head {
    version: max(@latest.version, update.head.version),
    newest: max(@latest.newest, update.head.newest),
  }

  for change in update.changes { @messages.revise(change.id, change.revision) }
  for message in update.messages { @messages.add(message) }

  // An update that starts later than `synced` would skip the changes in between.
  if update.since <= @synced.version < update.head.version { @synced = update.head }
}
