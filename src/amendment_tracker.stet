// The life of an edit or a deletion on the phone that made it:
//
// 1. `refusal` says whether the user may make it, and `begin` records that she has.
// 2. It waits in the outbox, and the screen says "editing #3" or "deleting #3".
// 3. When it's acknowledged, `settle` lets it go, if `outcome` finds that the phone can show it.
// 4. An edit that was turned down may stay on the screen, as one of the `turned_down_edits`.
//
// What's proved of all this is in amendment_rules.stet.
import ./history { Messages }
import ./outbox { Outbox }
import ./protocol { Action, Serial, Verdict }
import ./stretches { Id }

pub type AmendmentTracker {
  // The serial of this phone's latest amendment of each message.
  pub readonly latest: Map<Id, Serial> = Map(),
  // The messages that the user has deleted on this phone, whether or not the server knows yet.
  pub readonly deleted: Set<Id> = Set(),
  // The text of each turned-down edit, until the user reads or amends that message again.
  pub readonly turned_down: Map<Id, Text> = Map(),
}

pub fn AmendmentTracker.new() -> AmendmentTracker { AmendmentTracker {} }

pub table Refusal | reason: Str {
  not_held        | "that message isn't on this phone"
  not_yours       | "that message is someone else's"
  already_deleted | "that message has been deleted"
  being_deleted   | "that message is already being deleted"
}

// Why the user can't amend a message on this phone now, or none if she can.
pub fn AmendmentTracker.refusal(self, messages: Messages, user: Str, id: Id) -> Refusal? {
  message = messages.get(id) else return :not_held
  if message.origin.author() != user { return :not_yours }
  if message.revision.body is :deleted { return :already_deleted }
  if @deleted.has(id) { :being_deleted } else { none }
}

// Records a new amendment, which replaces any turned-down edit of its message.
pub fn AmendmentTracker.begin(edit self, serial: Serial, id: Id, is_deletion: Bool) {
  @latest[id] = serial
  _ = @turned_down.swap_remove(id)
  if is_deletion { _ = @deleted.add(id) }
}

// How a phone can show what came of an amendment that the server has dealt with.
type Outcome =
  | not_yet_shown          // It has to stay pending, or it would look as if it had been dropped.
  | shown_by_message       // The message has this amendment, a later one, or what it lost to.
  | turned_down(Id, Text)  // The edit is shown by itself, below the timeline.

fn AmendmentTracker.outcome(
  self,
  action: Action,
  messages: Messages,
  verdicts: [Verdict],
) -> Outcome {
  claim if @has_to_keep(action, verdicts) {
    result is :turned_down(id, text) and action.act == :edit(id, text)
  } else if holds_outcome(messages, action, verdicts) {
    result is :shown_by_message
  } else {
    result is :not_yet_shown
  }

  is_shown = match action.act {
    :edit(id, text) => {
      // Once she has amended the message again, an edit that lost is of no more use to her.
      if @latest.get(id) == action.serial and is_turned_down(action.serial, verdicts) {
        return :turned_down(id, text)
      }

      messages.revisions.get(id) is some(held)
        and verdicts.any(
          verdict => verdict.serial == action.serial and verdict.version <= held.version
        )
    }
    :delete(id) => messages.revisions.get(id)?.body == :deleted
    :post(_) => panic("a post isn't an amendment")
  }

  if is_shown { :shown_by_message } else { :not_yet_shown }
}

fn is_turned_down(serial: Serial, verdicts: [Verdict]) -> Bool {
  verdicts.any(verdict => verdict.serial == serial and verdict.is_turned_down)
}

// Takes an acknowledgment, keeps the edits that it turns down, and returns the serial up to which
// amendments stop being pending. They go in order, so one that can't be shown holds up the rest.
pub fn AmendmentTracker.settle(
  edit self,
  outbox: Outbox,
  messages: Messages,
  last_applied: Size,
  verdicts: [Verdict],
) -> Size {
  for index, action in outbox.amendments {
    // All those before this one can be shown, and just their turned-down edits have been kept.
    invariant every i in 0..index {
      outbox.amendments[i].serial <= last_applied
        and (holds_outcome(messages, outbox.amendments[i], verdicts)
          or @has_to_keep(outbox.amendments[i], verdicts))
    }

    invariant every i in 0..index {
      if @has_to_keep(outbox.amendments[i], verdicts)
          and outbox.amendments[i].act is :edit(id, text) {
        @turned_down.get(id) == text
      }
    }

    invariant every id: Id {
      @turned_down.get(id) == (old @turned_down).get(id) or any i in 0..index {
        @has_to_keep(outbox.amendments[i], verdicts)
          and outbox.amendments[i].act is :edit(edited, _)
          and edited == id
      }
    }

    if action.serial > last_applied { break }
    match @outcome(action, messages, verdicts) {
      :not_yet_shown => return action.serial - 1
      :shown_by_message => {}
      :turned_down(id, text) => @turned_down[id] = text
    }
  }

  last_applied
}

// Returns the turned-down edits to show, in message order. A deletion hides one for good, whether
// the phone hears of it before or after the edit is turned down.
pub fn AmendmentTracker.turned_down_edits(self, messages: Messages) -> List<(Id, Text)> {
  claim every i in 1..result.size { result[i - 1].0 < result[i].0 }

  ids = @turned_down.keys().filter(id => messages.revisions[id].body is not :deleted)
  ids.sorted().map(id => (id, @turned_down[id]))
}

pub fn AmendmentTracker.dismiss_turned_down_edits(edit self) { @turned_down = Map() }

// These say for the claims what `outcome` decides. They stay apart from it, so that they check it.

// Whether the message that an amendment names already shows how it came out.
pub spec fn holds_outcome(messages: Messages, action: Action, verdicts: [Verdict]) -> Bool {
  match action.act {
    :edit(id, _) => any verdict in verdicts {
      verdict.serial == action.serial
        and messages.revisions.get(id) is some(held)
        and held.version >= verdict.version
    }
    :delete(id) => messages.revisions.get(id)?.body == :deleted
    :post(_) => false
  }
}

pub spec fn turns_down(verdicts: [Verdict], action: Action) -> Bool {
  any verdict in verdicts { verdict.serial == action.serial and verdict.is_turned_down }
}

// Whether this is a turned-down edit that's still the phone's latest amendment of its message.
pub spec fn AmendmentTracker.has_to_keep(self, action: Action, verdicts: [Verdict]) -> Bool {
  action.act is :edit(id, _) and @latest.get(id) == action.serial and turns_down(verdicts, action)
}
