import ./samples { page, post, push }

fn gap(first: Id, last: Id) -> Row { :gap(Span { first, last }) }

test "an empty conversation has no rows" { expect rows(History.new()).is_empty() }

test "gaps are marked above, between and below the messages" {
  var history = History.new()
  history.apply(page([post(3), post(4)], newest: 9))
  history.apply(page([post(7)], newest: 9))
  expect rows(history)
    == [gap(1, 2), :message(post(3)), :message(post(4)), gap(5, 6), :message(post(7)), gap(8, 9)]
}

test "a page that fills a gap removes it" {
  var history = History.new()
  history.apply(page([post(1), post(3)], newest: 3))
  history.apply(page([post(2)], newest: 3))
  expect rows(history) == [:message(post(1)), :message(post(2)), :message(post(3))]
}

test "an edit alone doesn't make a row" {
  var history = History.new()
  history.apply(push(2, :edited("better"), version: 4, newest: 3))
  expect rows(history) == [gap(1, 3)]
}
