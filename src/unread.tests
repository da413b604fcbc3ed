import ./protocol { Update }
import ./samples { first_sync_answer, page, post, push }

// A phone that has caught up to a conversation of `newest` posts, and holds these.
fn caught_up(messages: [Message], newest: Size) -> History {
  var history = History.new()
  history.apply(first_sync_answer(messages, newest))
  history
}

test "a gap makes the count a minimum, unless it has been read past" {
  history = caught_up([post(3), post(4)], newest: 4)
  expect count(history, "bob", last_read: 0) == :minimum(2)
  expect count(history, "bob", last_read: 1) == :minimum(2)
  expect count(history, "bob", last_read: 2) == :exact(2)
  expect count(history, "bob", last_read: 4) == :exact(0)
}

test "my own messages and deleted ones aren't unread" {
  var history = caught_up([post(1), post(2, "bob"), post(3)], newest: 3)
  history.apply(push(1, :deleted, version: 4, newest: 3))
  expect count(history, "bob", last_read: 0) == :exact(1)
}

test "a missed change, which may have been a deletion, makes the count a minimum" {
  var history = caught_up([post(1)], newest: 1)

  // Version 2 deleted message 1, so there have never been two unread messages.
  history.apply(Update { ..push(2, :edited("x"), version: 4, newest: 2), messages: [post(2)] })
  expect count(history, "bob", last_read: 0) == :minimum(1)
}
