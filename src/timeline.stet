// Lays a history out as the rows that a user sees.
import ./history { History }
import ./protocol { Message }
import ./stretches { Id, Span }

pub type Row = message(Message) | gap(Span)

pub fn Row.first(self) -> Id {
  match self {
    :message(message) => message.id
    :gap(gap) => gap.first
  }
}

pub fn Row.last(self) -> Id {
  match self {
    :message(message) => message.id
    :gap(gap) => gap.last
  }
}

// Whether each row starts right after the one above, from message 1 to `newest`.
pub spec fn skips_nothing(rows: [Row], newest: Int) -> Bool {
  if rows.size == 0 { return newest == 0 }
  rows[0].first() == 1
    and rows[rows.size - 1].last() == newest
    and every i in 1..rows.size { rows[i].first() == rows[i - 1].last() + 1 }
}

// Whether a row shows a message as the phone holds it, or else hides nothing that's held.
pub spec fn is_faithful(row: Row, history: History) -> Bool {
  match row {
    :message(message) => history.messages.origins.get(message.id) == message.origin
      and history.messages.revisions.get(message.id) == message.revision
    :gap(gap) => every id in gap.first..=gap.last { not history.messages.origins.has(id) }
  }
}

// Returns the rows from oldest to newest.
pub fn rows(history: History) -> List<Row> {
  // Two messages are side by side only when nothing lies between them.
  claim every i in 1..result.size {
    if result[i - 1] is :message(above) and result[i] is :message(below) {
      below.id == above.id + 1
    }
  }

  claim skips_nothing(result, history.latest.newest)
  claim every row in result { is_faithful(row, history) }

  // Each message that's held has a row, and no two rows overlap.
  claim every id, _ in history.messages.origins {
    any row in result { row is :message(message) and message.id == id }
  }

  claim every i in 0..result.size {
    every j in i + 1..result.size { result[i].last() < result[j].first() }
  }

  newest = history.latest.newest
  var rows = List<Row>(), done: Size = 0
  while done < newest {
    invariant done <= newest and skips_nothing(rows, done)
    invariant every id, _ in history.messages.origins {
      id > done or any above in rows { above is :message(message) and message.id == id }
    }

    row = row_at(history, done + 1)
    done = row.last()
    rows.push(row)
  }

  rows
}

// Returns the row that starts at `id`.
fn row_at(history: History, id: Id) -> Row {
  require id <= history.latest.newest
  claim result.first() == id and id <= result.last() <= history.latest.newest
  claim is_faithful(result, history)

  if history.messages.stretches.gap_around(id, history.latest.newest) is some(gap) {
    return :gap(Span { first: id, last: gap.last })
  }

  :message(history.messages.get(id) else panic("a stretch holds only fetched messages"))
}
