import ./protocol { Body }
import ./samples { first_sync_answer, page, post, push }

fn History.body(self, id: Id) -> Body? { @messages.get(id)?.revision.body }

test "an amendment waits for a message that hasn't been fetched" {
  var history = History.new()
  history.apply(push(1, :edited("better"), version: 3, newest: 2))
  history.apply(push(2, :deleted, version: 4, newest: 2))
  expect history.body(1) is none and history.body(2) is none

  history.apply(page([post(1), post(2)], newest: 2))
  expect history.body(1) == :edited("better")
  expect history.body(2) == :deleted
}

test "any order of updates, with a repeat, ends with the newest text" {
  var updates: List<Update> = [
    page([post(1), post(2)], newest: 2),
    push(1, :edited("second"), version: 3, newest: 2),
    push(1, :edited("third"), version: 4, newest: 2),
    push(2, :edited("secret"), version: 5, newest: 2),
    push(2, :deleted, version: 6, newest: 2),
  ]
  repeated = copy updates[each(0..5)]

  var history = History.new()
  for choice in [each(0..5), each(0..4), each(0..3), each(0..2), 0] {
    history.apply(updates.remove(choice))
  }

  history.apply(repeated)
  expect history.body(1) == :edited("third")
  expect history.body(2) == :deleted
}

test "a phone that misses a change knows that it's behind" {
  var history = History.new()
  history.apply(first_sync_answer([post(1)], newest: 1))
  history.apply(push(1, :edited("second"), version: 2, newest: 1))
  expect history.synced.version == 2 and not history.is_behind()

  history.apply(push(1, :deleted, version: 4, newest: 1))
  expect history.synced.version == 2 and history.is_behind()

  history.apply(Update { ..push(1, :deleted, version: 4, newest: 1), since: 2 })
  expect history.synced.version == 4 and not history.is_behind()
}
