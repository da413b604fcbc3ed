fn holding(ids: [Id]) -> Stretches {
  var stretches = Stretches.new()
  for id in ids { stretches.add(id) }
  stretches
}

fn span(first: Id, last: Id) -> Span { Span { first, last } }

test "a message joins the stretches that it touches" {
  expect holding([5, 1, 3]).spans == [span(1, 1), span(3, 3), span(5, 5)]
  expect holding([5, 1, 3, 4]).spans == [span(1, 1), span(3, 5)]
  expect holding([5, 1, 3, 4, 2, 2]).spans == [span(1, 5)]
}

test "gaps lie before, between and after the stretches" {
  stretches = holding([3, 4, 8])
  expect stretches.gap_around(1, 10) == span(1, 2)
  expect stretches.gap_around(4, 10) is none
  expect stretches.gap_around(6, 10) == span(5, 7)
  expect stretches.gap_around(10, 10) == span(9, 10)
  expect stretches.newest_gap(8) == span(5, 7)
  expect holding([]).newest_gap(0) is none
}

type SmallId = Int where 1 <= it <= 12

test "the newest gap is the last run of missing messages" (ids: List<SmallId>, newest: SmallId) {
  var stretches = Stretches.new(), expected: Span? = none
  for id in ids { stretches.add(id) }
  for id in 1..=newest {
    if ids.has(id) { continue }
    first = if expected is some(gap) and gap.last == id - 1 { gap.first } else { id }
    expected = span(first, id)
  }

  expect stretches.newest_gap(newest) == expected
}
