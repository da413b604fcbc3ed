// What an Account claims of its edits and deletions, in the order of their life. It uses the
// tracker's spec functions and none of its code, so that one slip can't change both.
part of account

// Whether the tracker is right about all that the user has done on this phone.
spec fn remembers(tracker: AmendmentTracker, acts: [Act]) -> Bool {
  (every id: Id { tracker.deleted.has(id) == acts.has(:delete(id)) })
    and (every index, act in acts {
      if act is :edit(id, _) | :delete(id) { (tracker.latest.get(id) else 0) >= index + 1 }
    })
    and every id, serial in tracker.latest {
      acts.get(serial - 1) is some(:edit(amended, _) | :delete(amended)) and amended == id
    }
}

// Making one

// She may amend her own message that the phone holds, unless it's deleted or she has deleted it.
spec fn may_amend(account: Account, id: Id) -> Bool {
  account.history.messages.get(id) is some(message)
    and message.origin.author() == account.user()
    and message.revision.body is not :deleted
    and not account.outbox.acts.has(:delete(id))
}

// Rule 11: once a message has been deleted on a phone, the phone takes no other amendment of it.
spec fn amends_nothing_it_deleted(acts: [Act]) -> Bool {
  every index, act in acts {
    if act is :edit(id, _) | :delete(id) {
      every earlier in 0..index { acts[earlier] != :delete(id) }
    }
  }
}

// Amending a message drops its turned-down edit, and no other.
spec fn drops_own_turned_down_edit(before: Account, after: Account, act: Act) -> Bool {
  every other: Id {
    after.tracker.turned_down.get(other)
      == if act is :edit(id, _) | :delete(id) and id == other {
        none
      } else {
        before.tracker.turned_down.get(other)
      }
  }
}

// While it's pending

spec fn ends_no_amendment(before: Outbox, after: Outbox) -> Bool {
  every amendment in before.amendments {
    any kept in after.amendments { kept.serial == amendment.serial }
  }
}

// Rule 12, for deletions: each is pending until the phone shows its message as deleted.
spec fn deletions_wait_until_shown(outbox: Outbox, history: History) -> Bool {
  every index, act in outbox.acts {
    if act is :delete(id) {
      (any amendment in outbox.amendments { amendment.serial == index + 1 })
        or history.messages.revisions.get(id)?.body == :deleted
    }
  }
}

// When it's acknowledged

// Rule 12, for edits: one that stops being pending has its outcome on the screen.
spec fn shows_ended_edits(before: Account, after: Account, verdicts: [Verdict]) -> Bool {
  every action in before.outbox.amendments {
    if not after.outbox.amendments.has(action) and action.act is :edit(id, text) {
      after.tracker.turned_down.get(id) == text
        or holds_outcome(after.history.messages, action, verdicts)
    }
  }
}

// An amendment stays just if it, or an earlier one, hasn't been dealt with or can't be shown.
spec fn ends_all_that_it_can_show(
  before: Account,
  after: Account,
  last_applied: Int,
  verdicts: [Verdict],
) -> Bool {
  every action in before.outbox.amendments {
    after.outbox.amendments.has(action)
      == (action.serial > last_applied or any earlier in before.outbox.amendments {
        earlier.serial <= action.serial
          and not holds_outcome(before.history.messages, earlier, verdicts)
          and not before.tracker.has_to_keep(earlier, verdicts)
      })
  }
}

// A turned-down edit is kept as it stops being pending, unless the phone has amended that message
// since. No others are added, and none are lost.
spec fn keeps_turned_down_edits(before: Account, after: Account, verdicts: [Verdict]) -> Bool {
  (every action in before.outbox.amendments {
    if not after.outbox.amendments.has(action)
        and before.tracker.has_to_keep(action, verdicts)
        and action.act is :edit(id, text) {
      after.tracker.turned_down.get(id) == text
    }
  })
    and (every id, text in before.tracker.turned_down { after.tracker.turned_down.get(id) == text })
    and every id, _ in after.tracker.turned_down {
      before.tracker.turned_down.has(id) or any action in before.outbox.amendments {
        not after.outbox.amendments.has(action)
          and turns_down(verdicts, action)
          and after.tracker.latest.get(id) == action.serial
      }
    }
}

// After it's turned down

// A turned-down edit is kept only while it's this phone's latest amendment of its message.
spec fn turned_down_edits_are_latest(tracker: AmendmentTracker, acts: [Act]) -> Bool {
  every id, text in tracker.turned_down {
    tracker.latest.get(id) is some(serial) and acts.get(serial - 1) == :edit(id, text)
  }
}

// Whether these are all the turned-down edits of messages that aren't deleted, in message order.
spec fn lists_turned_down_edits(account: Account, edits: [(Id, Text)]) -> Bool {
  revisions = account.history.messages.revisions
  (every (id, text) in edits {
    account.tracker.turned_down.get(id) == text and revisions.get(id)?.body != :deleted
  })
    and (every id, text in account.tracker.turned_down {
      revisions.get(id)?.body == :deleted or edits.has((id, text))
    })
    and every i in 1..edits.size { edits[i - 1].0 < edits[i].0 }
}
