import ./samples { first_sync_answer, page, post, push }

test "a pending message is matched by its serial, and not by its text" {
  var account = Account.new("ann")
  for _ in 0..2 { account.queue(:post("text 2")) }
  account.receive(page([post(1, "bob"), post(2, "ann")], newest: 2))
  expect account.outbox.actions().map(action => action.serial) == [1]
}

test "an acknowledgment clears an edit, but a post waits for its copy" {
  var account = Account.new("ann")
  account.queue(:post("text 1"))
  account.receive(page([post(1)], newest: 1))
  account.queue(:edit(1, "better"))
  account.queue(:post("more"))
  account.queue(:delete(1))
  account.receive(push(1, :edited("better"), version: 2, newest: 1))
  account.acknowledge(3, [Verdict { serial: 2, version: 2, is_turned_down: false }])
  expect account.outbox.actions().map(action => action.act) == [:post("more"), :delete(1)]
}

test "a turned-down edit that I've since replaced is pending until I have what it lost to" {
  var account = Account.new("ann")
  account.receive(page([post(1, "ann/laptop")], newest: 1))
  account.queue(:edit(1, "mine"))
  account.queue(:delete(1))
  verdicts = [Verdict { serial: 1, version: 2, is_turned_down: true }]
  account.acknowledge(2, verdicts)
  expect account.outbox.size() == 2

  account.receive(push(1, :edited("the laptop's"), version: 2, newest: 1))
  account.acknowledge(2, verdicts)
  expect account.outbox.actions().map(action => action.act) == [:delete(1)]
  expect account.turned_down_edits().is_empty()
}

test "I can only amend my own messages that I can see" {
  var account = Account.new("ann")
  account.queue(:post("text 1"))
  account.receive(page([post(1), post(2, "bob")], newest: 3))
  account.receive(push(1, :deleted, version: 4, newest: 3))
  expect account.queue(:edit(1, "x")) fails :already_deleted
  expect account.queue(:delete(2)) fails :not_yours
  expect account.queue(:delete(3)) fails :not_held
  expect account.outbox.is_empty()
}

test "reading makes the count exact, even with a gap above" {
  var account = Account.new("bob")
  account.receive(first_sync_answer([post(3)], newest: 3))
  expect account.unread() == :minimum(1)
  account.mark_read()
  expect account.unread() == :exact(0)
}

test "what I read while my phone was behind stays read when it catches up" {
  var account = Account.new("bob")
  account.receive(Update { ..page([post(2)], newest: 2), since: 1 })
  account.mark_read()
  account.receive(first_sync_answer([post(1), post(2), post(3)], newest: 3))
  expect account.unread() == :exact(1)
}

test "another device's message is mine, but doesn't confirm the one that's pending here" {
  var account = Account.new("ann/laptop")
  account.queue(:post("text 1"))
  account.receive(first_sync_answer([post(1, "ann"), post(2, "ann/tablet")], newest: 2))
  expect account.outbox.size() == 1 and account.unread() == :exact(0)
  expect account.queue(:delete(each(1, 2))) succeeds
}
