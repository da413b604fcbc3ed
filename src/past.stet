// The conversation as it stood at each version. Only proofs have this record, and they use it to
// say that a late packet, or a phone that's behind, is still right about some earlier moment.
import ./protocol { Amendment, Head, Message, Revision, Update }

// `at[v]` is the server's messages after change v.
pub spec data Past { at: List<List<Message>> }

// Whether `later` is what may have become of a message that was `was` at this version.
pub spec fn may_become(was: Message, version: Int, later: Message) -> Bool {
  later == was
    or (later.origin == was.origin
      and later.revision.version > version
      and was.revision.body is not :deleted
      and later.revision.body is not :posted(_))
}

// Whether a conversation could have gone this way.
pub spec fn Past.is_possible(self) -> Bool {
  opaque
  (every version, messages in @at {
    every index, message in messages {
      message.id == index + 1
        and message.revision.version <= version
        and @at[message.revision.version].get(index) == message
    }
  })
    and every later in 0..@at.size {
      every version in 0..=later {
        @at[version].size <= @at[later].size
          and every index, was in @at[version] { may_become(was, version, @at[later][index]) }
      }
    }
}

pub spec fn Past.leads_to(self, later: Past) -> Bool {
  @at.size <= later.at.size and every version, messages in @at { later.at[version] == messages }
}

// Whether one change could turn `before`, the messages at this version, into `after`.
pub spec fn may_follow(before: [Message], version: Int, after: [Message]) -> Bool {
  before.size <= after.size
    and (every index, was in before { may_become(was, version, after[index]) })
    and every index, message in after {
      message.id == index + 1
        and (before.get(index) == message or message.revision.version == version + 1)
    }
}

// Adds the next version.
pub spec fn Past.then(self, messages: [Message]) -> Past {
  claim if @is_possible()
      and @at.size > 0
      and may_follow(@at[@at.size - 1], @at.size - 1, messages) {
    result.is_possible()
  }

  Past { at: @at + [messages] }
}

pub spec fn Past.had(self, head: Head) -> Bool {
  head.version < @at.size and @at[head.version].size == head.newest
}

// Whether an update is true of the moment that it names, and leaves out no edit or deletion that
// was made after its `since`. Once it is, it stays so, however late it arrives.
pub spec fn Past.confirms(self, update: Update) -> Bool {
  opaque
  if not @had(update.head) { return false }
  real = @at[update.head.version]
  (every message in update.messages { real.get(message.id - 1) == message })
    and (every amendment in update.amendments {
      real.get(amendment.id - 1)?.revision == amendment.revision
    })
    and every message in real {
      if message.revision.version > update.since and message.revision.body is not :posted(_) {
        update.amendments.has(Amendment { id: message.id, revision: message.revision })
      }
    }
}

// Whether a message really had this revision, at some version up to `version`.
pub spec fn Past.had_revision(self, version: Int, id: Int, revision: Revision) -> Bool {
  revision.version <= version < @at.size and @at[revision.version].get(id - 1)?.revision == revision
}

pub proof fn still_confirms(past: Past, later: Past, update: Update) {
  about past.leads_to(later), past.confirms(update)

  require past.leads_to(later), past.confirms(update)

  claim later.confirms(update)
}
