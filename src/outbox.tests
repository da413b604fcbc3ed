fn holding(acts: [Act]) -> Outbox {
  var outbox = Outbox.new()
  for act in acts { outbox.add(act, seen: 0) }
  outbox
}

test "posts and changes come out in the order that they went in" (acts: List<Act>, limit: u8) {
  outbox = holding(acts)
  expect outbox.actions().map(action => action.act) == acts
  expect outbox.oldest(limit) == outbox.actions().first_items(limit)
}

test "posts and changes are dropped apart" {
  var outbox = holding([:post("a"), :delete(1), :post("b"), :post("c"), :delete(2)])
  outbox.drop_posts([3, 2])
  expect outbox.actions().map(action => action.serial) == [1, 2, 4, 5]
  outbox.drop_changes(4)
  expect outbox.actions().map(action => action.serial) == [1, 4, 5]
}
