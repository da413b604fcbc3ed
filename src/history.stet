// A phone's copy of the conversation. Updates may reach it late, twice or never.
import ./past { Past }
import ./protocol { Head, Message, Origin, Revision, Update, Version }
import ./stretches { Id, Stretches }

// The messages that a phone has fetched, and the edits and deletions that it has heard of.
pub type Messages {
  pub readonly stretches: Stretches = Stretches.new(),
  pub readonly origins: Map<Int, Origin> = Map(),
  // This also has messages that haven't been fetched, since a page from before the amendment may
  // still be on its way.
  pub readonly revisions: Map<Int, Revision> = Map(),
}
  // The stretches are exactly the messages that were fetched.
  claim every id: Int { @stretches.holds(id) == @origins.has(id) }
  claim every id, _ in @origins { @revisions.has(id) }

// Whether what's kept for a message is at least as recent as `heard`. A deletion is final.
pub spec fn is_as_recent(kept: Revision?, heard: Revision) -> Bool {
  kept is some(revision) and (revision.body is :deleted or revision.version >= heard.version)
}

// Whether nothing that was known is lost: a message only changes to a later version, and never
// after it has been deleted.
pub spec fn only_advances(before: Messages, after: Messages) -> Bool {
  (every id, origin in before.origins { after.origins.get(id) == origin })
    and every id, was in before.revisions {
      after.revisions.get(id) is some(now)
        and (now == was or (was.body is not :deleted and now.version > was.version))
    }
}

fn supersedes(heard: Revision, kept: Revision) -> Bool {
  kept.body is not :deleted and heard.version > kept.version
}

fn Messages.keep_if_newer(edit self, id: Id, revision: Revision) {
  claim only_advances(old self, self)
  claim is_as_recent(@revisions.get(id), revision)
  claim identical(@origins, old @origins)
  claim every other, kept in @revisions {
    (old @revisions).get(other) == kept or (other == id and kept == revision)
  }

  if @revisions.get(id) is some(kept) and not supersedes(revision, kept) { return }
  @revisions[id] = revision
}

fn Messages.add(edit self, message: Message) {
  claim only_advances(old self, self)
  claim is_as_recent(@revisions.get(message.id), message.revision)
  claim every id: Int {
    @origins.has(id) == (id == message.id or (old @origins).has(id))
  }

  claim every id, kept in @origins {
    (old @origins).get(id) == kept or (id == message.id and kept == message.origin)
  }

  claim every id, kept in @revisions {
    (old @revisions).get(id) == kept or (id == message.id and kept == message.revision)
  }

  @keep_if_newer(message.id, message.revision)
  if @origins.has(message.id) { return }
  @origins[message.id] = message.origin
  @stretches.add(message.id)
}

// Returns a message if it has been fetched.
pub fn Messages.get(self, id: Id) -> Message? {
  claim (result is not none) == @origins.has(id)
  claim if result is some(message) {
    message.id == id
      and @origins.get(id) == message.origin
      and @revisions.get(id) == message.revision
  }

  Message { id, origin: try @origins.get(id), revision: @revisions[id] }
}

pub type History {
  pub readonly messages: Messages = Messages {},
  // Every edit and deletion up to here has been applied.
  pub readonly synced: Head = Head {},
  // The furthest that the phone knows the server to have got.
  pub readonly latest: Head = Head {},
}
  claim @synced.version <= @latest.version and @synced.newest <= @latest.newest
  claim every id, _ in @messages.origins { 1 <= id <= @latest.newest }

  // A late page never restores deleted text or undoes a newer edit.
  claim every method { only_advances(old @messages, @messages) }

// Whether a phone is right about the server's past. All that it holds really happened, and it has
// missed no edit or deletion up to `synced`, even of a message that it hasn't fetched.
pub spec fn History.follows(self, past: Past) -> Bool {
  opaque
  past.had(@synced)
    and past.had(@latest)
    and @messages.are_real(past, @latest.version)
    and every real in past.at[@synced.version] {
      real.revision.body is :posted(_)
        or (@messages.revisions.get(real.id) is some(kept)
          and kept.version >= real.revision.version)
    }
}

pub spec fn Messages.are_real(self, past: Past, version: Int) -> Bool {
  0 <= version < past.at.size
    and (every id, origin in @origins { past.at[version].get(id - 1)?.origin == origin })
    and every id, revision in @revisions { past.had_revision(version, id, revision) }
}

pub fn History.new() -> History {
  claim every past: Past {
    if past.had(Head {}) { result.follows(past) }
  }

  History {}
}

// Whether the phone knows that it has missed a change.
pub fn History.is_behind(self) -> Bool { @synced.version < @latest.version }

// Whether all that's new in `after` came from the update, under the same number.
pub spec fn invents_nothing(before: Messages, update: Update, after: Messages) -> Bool {
  (every id, origin in after.origins {
    before.origins.get(id) == origin
      or any message in update.messages { message.id == id and message.origin == origin }
  })
    and every id, revision in after.revisions {
      before.revisions.get(id) == revision
        or (any amendment in update.amendments {
          amendment.id == id and amendment.revision == revision
        })
        or any message in update.messages { message.id == id and message.revision == revision }
    }
}

// Whether a phone has taken in all of an update, and has caught up to it or knows that it's behind.
pub spec fn History.has_heard(self, update: Update) -> Bool {
  @latest.version >= update.head.version
    and (update.since > @synced.version or @synced.version >= update.head.version)
    and (every amendment in update.amendments {
      is_as_recent(@messages.revisions.get(amendment.id), amendment.revision)
    })
    and every message in update.messages {
      @messages.origins.has(message.id)
        and is_as_recent(@messages.revisions.get(message.id), message.revision)
    }
}

pub fn History.apply(edit self, update: Update) {
  // An amendment is kept whether or not its message has been fetched.
  claim every amendment in update.amendments {
    is_as_recent(@messages.revisions.get(amendment.id), amendment.revision)
  }

  claim every message in update.messages {
    is_as_recent(@messages.revisions.get(message.id), message.revision)
  }

  // A message counts as fetched only if it has arrived.
  claim every id: Int {
    @messages.origins.has(id)
      == ((old @messages).origins.has(id) or any message in update.messages { message.id == id })
  }

  claim invents_nothing(old @messages, update, @messages)

  // It catches up to an update unless that would skip a change, and then it knows that it's behind.
  claim @latest.version == max(old @latest.version, update.head.version)
  claim @latest.newest == max(old @latest.newest, update.head.newest)
  claim if update.since <= old @synced.version {
    @synced.version == max(old @synced.version, update.head.version)
  } else {
    @synced == old @synced
  }

  // No true update can put a phone in the wrong, whichever others it has had or missed.
  claim every past: Past {
    if past.is_possible() and past.confirms(update) and (old self).follows(past) { @follows(past) }
  }

  @latest = Head {
    version: max(@latest.version, update.head.version),
    newest: max(@latest.newest, update.head.newest),
  }

  for index, amendment in update.amendments {
    invariant invents_nothing(old @messages, update, @messages)
    invariant every done in update.amendments[..index] {
      is_as_recent(@messages.revisions.get(done.id), done.revision)
    }

    @messages.keep_if_newer(amendment.id, amendment.revision)
  }

  for message in update.messages {
    invariant only_advances(old @messages, @messages)

    @messages.add(message)
  }

  // An update that starts later than `synced` would skip the changes in between.
  if update.since <= @synced.version < update.head.version { @synced = update.head }
  prove every past: Past {
    if past.is_possible() and past.confirms(update) and (old self).follows(past) { @follows(past) }
  } by {
    keeps_following(old self, update, self, past)
  }
}

proof fn stays_real(before: Messages, version: Int, update: Update, after: Messages, past: Past) {
  require past.is_possible(), past.confirms(update), before.are_real(past, version)
  require invents_nothing(before, update, after)
  claim after.are_real(past, max(version, update.head.version))
}

proof fn keeps_following(before: History, update: Update, after: History, past: Past) {
  require past.is_possible(), past.confirms(update), before.follows(past)
  require only_advances(before.messages, after.messages)
  require invents_nothing(before.messages, update, after.messages)
  require every amendment in update.amendments {
    is_as_recent(after.messages.revisions.get(amendment.id), amendment.revision)
  }

  require after.latest.version == max(before.latest.version, update.head.version)
  require after.latest.newest == max(before.latest.newest, update.head.newest)
  require after.synced == before.synced
    or (update.since <= before.synced.version < update.head.version and after.synced == update.head)
  claim after.follows(past)

  stays_real(before.messages, before.latest.version, update, after.messages, past)

  // An amendment is either older than `since`, and so was already known, or else is in the update.
  prove every index, real in past.at[after.synced.version] {
    real.revision.body is :posted(_)
      or is_as_recent(after.messages.revisions.get(real.id), real.revision)
  } by {
    prove real.id == index + 1 and past.at[real.revision.version].get(index) == real
  }
}

pub proof fn still_follows(past: Past, later: Past, history: History) {
  about past.leads_to(later), history.follows(past)

  require past.leads_to(later), history.follows(past)

  claim history.follows(later)
}
