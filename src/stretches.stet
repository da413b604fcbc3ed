// Tracks which stretches of the conversation a phone holds completely.

// A message's place in the conversation. The server numbers messages 1, 2, 3 and so on.
pub type Id = Int where it >= 1

// The messages from `first` to `last`, including both.
pub data Span { first: Id, last: Id } where first <= last

pub fn Span.has(self, id: Int) -> Bool { @first <= id <= @last }

pub type Stretches { pub readonly spans: List<Span> = [] }
  // Stretches are in order, and any two that touch have been joined.
  claim every i in 0..@spans.size {
    every j in i + 1..@spans.size { @spans[i].last + 1 < @spans[j].first }
  }

pub fn Stretches.new() -> Stretches {
  claim result.spans.is_empty()

  Stretches {}
}

pub spec fn Stretches.holds(self, id: Int) -> Bool {
  any span in @spans { span.first <= id <= span.last }
}

// Returns the index of the first stretch that ends at `id` or later, or the number of stretches.
fn Stretches.find(self, id: Int) -> Size {
  claim result <= @spans.size
  claim every i in 0..@spans.size { (@spans[i].last < id) == (i < result) }

  @spans.partition_point(span => span.last < id)
}

// Adds a message, and joins it to the stretches on either side that it touches.
pub fn Stretches.add(edit self, id: Id) {
  claim every other: Int { @holds(other) == (other == id or (old self).holds(other)) }

  at = @find(id)
  if at < @spans.size and @spans[at].has(id) { return }

  touches_older = at > 0 and @spans[at - 1].last == id - 1
  touches_newer = at < @spans.size and @spans[at].first - 1 == id
  if touches_older and touches_newer {
    @spans[at - 1] = Span { first: @spans[at - 1].first, last: @spans[at].last }
    _ = @spans.remove(at)
  } else if touches_older {
    @spans[at - 1] = Span { first: @spans[at - 1].first, last: id }
  } else if touches_newer {
    @spans[at] = Span { first: id, last: @spans[at].last }
  } else {
    @spans.insert(at, Span { first: id, last: id })
  }
}

// Returns the whole gap that `id` is in, in a conversation that ends at `newest`. Returns none if
// that message is held.
pub fn Stretches.gap_around(self, id: Id, newest: Id) -> Span? {
  require id <= newest
  claim (result is none) == @holds(id)
  claim if result is some(gap) {
    gap.has(id) and gap.last <= newest and every other in gap.first..=gap.last { not @holds(other) }
  }

  at = @find(id)
  if at < @spans.size and @spans[at].has(id) { return none }

  Span {
    first: if at > 0 { @spans[at - 1].last + 1 } else { 1 },
    last: if at < @spans.size { min(@spans[at].first - 1, newest) } else { newest },
  }
}

// Returns the gap that a user meets first by scrolling up from `newest`.
pub fn Stretches.newest_gap(self, newest: Size) -> Span? {
  claim every id in 1..=newest { @holds(id) or (result is some(gap) and id <= gap.last) }
  claim if result is some(gap) {
    gap.last <= newest and every id in gap.first..=gap.last { not @holds(id) }
  }

  if newest == 0 { return none }
  at = @find(newest)
  missing = if at < @spans.size and @spans[at].has(newest) { @spans[at].first - 1 } else { newest }
  if missing == 0 { none } else { @gap_around(missing, newest) }
}
