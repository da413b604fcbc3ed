fn holding(acts: [Act]) -> Outbox {
  var outbox = Outbox.new()
  for act in acts { outbox.add(act, seen: 0) }
  outbox
}

test "posts and amendments come out in the order that they went in" (acts: List<Act>, limit: u8) {
  outbox = holding(acts)
  expect outbox.actions().map(action => action.act) == acts
  expect outbox.oldest(limit) == outbox.actions().first_items(limit)
}

test "posts and amendments are dropped apart" {
  var outbox = holding([:post("a"), :delete(1), :post("b"), :post("c"), :delete(2)])
  outbox.drop_posts([3, 2])
  expect outbox.actions().map(action => action.serial) == [1, 2, 4, 5]
  outbox.drop_amendments(4)
  expect outbox.actions().map(action => action.serial) == [1, 4, 5]
}

test "the server is told of each run of posts that was taken back" {
  var outbox = holding([:post("a"), :post("b"), :post("c"), :delete(1), :post("d")])
  for _ in 0..3 { outbox.unsend() }
  outbox.add(:post("e"), seen: 0)
  outbox.unsend()
  for id in [2, 3] { outbox.add(:delete(id), seen: 0) }
  expect outbox.actions().map(action => (action.previous(), action.serial))
    == [(0, 1), (1, 4), (4, 7), (7, 8)]
}

test "only the posts that no send has carried can be taken back" {
  var outbox = holding([:post("a"), :post("b"), :post("c")])
  for limit in [2, 1] { _ = outbox.send(limit) }
  outbox.unsend()
  expect outbox.unsend() fails :already_sent
  outbox.drop_posts([1, 2])
  expect outbox.unsend() fails :no_message
}
