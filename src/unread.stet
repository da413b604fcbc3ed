// Counts unread messages, and says whether the count is exact.
import ./history { History }
import ./past { Past }
import ./protocol { Message }

pub type Unread = exact(Size) | minimum(Size)

// Counts other people's messages after `last_read`, leaving out those that were deleted.
//
// The count is about the conversation at `history.synced`, the last moment whose deletions the
// phone knows in full. It leaves out later messages, since with them it might be too high for
// every moment that there has been.
pub fn count(history: History, reader: Str, last_read: Size) -> Unread {
  // `truth` stands for the server's messages at that moment, which the code never sees.
  claim every truth: List<Message> {
    if agrees(history, truth) {
      match result {
        :exact(n) => n == true_count(truth, reader, last_read)
        :minimum(n) => n <= true_count(truth, reader, last_read)
      }
    }
  }

  // A minimum leaves out no unread message that the phone can show, so it can't just be 0.
  claim every truth: List<Message> {
    if agrees(history, truth) and result is :minimum(n) {
      n >= visible_count(history, truth, reader, last_read)
    }
  }

  // It only settles for a minimum when something is missing.
  claim (result is :minimum(_))
    == (history.synced.version < history.latest.version
      or any id in last_read + 1..=history.synced.newest { not history.messages.origins.has(id) })

  var total: Size = 0, is_exact = not history.is_behind()
  for index in 0..history.synced.newest {
    invariant total <= index
    invariant is_exact
      == (not history.is_behind()
        and every id in last_read + 1..=index { history.messages.origins.has(id) })
    invariant every truth: List<Message> {
      if agrees(history, truth) {
        total <= true_count(truth[..index], reader, last_read)
          and total >= visible_count(history, truth[..index], reader, last_read)
          and (not is_exact or total == true_count(truth[..index], reader, last_read))
      }
    }

    if index < last_read { continue }
    if history.messages.get(index + 1) is some(message) {
      if message.origin.author() != reader and message.revision.body is not :deleted { total += 1 }
    } else {
      is_exact = false
    }
  }

  if is_exact { :exact(total) } else { :minimum(total) }
}

pub spec fn true_count(truth: [Message], reader: Str, last_read: Int) -> Int {
  truth.count(message => {
    message.id > last_read
      and message.origin.author() != reader
      and message.revision.body is not :deleted
  })
}

// Counts the truly unread messages whose text is on the phone's screen.
pub spec fn visible_count(history: History, truth: [Message], reader: Str, last_read: Int) -> Int {
  truth.count(message => {
    message.id > last_read
      and message.origin.author() != reader
      and history.messages.origins.has(message.id)
      and history.messages.revisions.get(message.id)?.body is some(:posted(_) | :edited(_))
  })
}

// Whether `truth` could be the conversation at `history.synced`. The phone has every deletion up to
// then, and has later ones only if it's behind.
pub spec fn agrees(history: History, truth: [Message]) -> Bool {
  truth.size == history.synced.newest
    and every index, real in truth { real.id == index + 1 and agrees_on(history, real) }
}

pub spec fn agrees_on(history: History, real: Message) -> Bool {
  origin = history.messages.origins.get(real.id) else return true
  revision = history.messages.revisions.get(real.id) else return false
  if origin != real.origin { return false }
  if real.revision.body is :deleted { return revision.body is :deleted }
  revision.body is not :deleted or history.synced.version < history.latest.version
}

pub proof fn agrees_with_past(history: History, past: Past) {
  require past.is_possible(), history.follows(past)
  claim past.had(history.synced) and agrees(history, past.at[history.synced.version])
}
