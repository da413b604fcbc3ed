import ./protocol { Action, Head, Tick, Update }
import ./samples { page, post, push }
import ./server { Server }

// A phone that synced at tick 1, and got the last two of nine messages.
fn synced_phone() -> Phone {
  var phone = Phone.new("bob")
  _ = phone.poll(1, 2)
  phone.receive(:news(1, 0, Update { ..page([post(8), post(9)], newest: 9), since: 0 }))
  phone
}

fn fetching(first: Id, last: Id) -> List<Request> { [:fetch(Span { first, last })] }

fn sync_request(asked_at: Tick, last_read: Size = 0) -> Request {
  :sync(asked_at, Head { version: 9, newest: 9 }, 2, last_read)
}

test "a phone syncs rarely, unless it knows that it has missed something" {
  var phone = synced_phone()
  expect phone.poll(20, 2).is_empty()
  expect phone.poll(21, 2) == [sync_request(21)]

  var behind = synced_phone()
  behind.receive(:push(push(1, :deleted, version: 11, newest: 9)))
  expect behind.poll(6, 2) == [sync_request(6)]
}

test "a slow answer still counts once its sync has been retried" {
  var phone = synced_phone()
  for now in [21, 26] { expect phone.poll(now, 2) == [sync_request(21)] }
  phone.receive(:news(21, 0, page([], newest: 9)))
  expect phone.poll(45, 2).is_empty()
  expect phone.poll(46, 2) == [sync_request(46)]
}

test "reading starts a sync only if it moves the marker" {
  var phone = synced_phone()
  phone.mark_read()
  expect phone.poll(2, 2) == [sync_request(2, last_read: 9)]
  phone.mark_read()
  expect phone.poll(3, 2).is_empty()
}

test "the answer to a sync from before I read neither unreads anything nor stops the retry" {
  var phone = synced_phone()
  expect phone.poll(21, 2) == [sync_request(21)]
  phone.mark_read()
  expect phone.poll(22, 2) == [sync_request(22, last_read: 9)]
  phone.receive(:news(21, 4, page([], newest: 9)))
  expect phone.poll(27, 2) == [sync_request(22, last_read: 9)]
}

test "a scroll asks again until its page arrives" {
  var phone = synced_phone()
  phone.scroll(2)
  expect phone.poll(2, 2) == fetching(6, 7)
  expect phone.poll(6, 2).is_empty()
  expect phone.poll(7, 2) == fetching(6, 7)

  phone.receive(:page(page([post(6), post(7)], newest: 9)))
  expect phone.poll(12, 2).is_empty() and not phone.is_busy()
}

test "a jump asks for nothing that the phone holds" {
  var phone = synced_phone()
  phone.jump(3, 2)
  expect phone.poll(2, 2) == fetching(3, 4)
  phone.jump(3, Int.max_value())
  expect phone.poll(3, 2) == fetching(3, 7)
  expect phone.jump(10, 2) fails NoSuchMessage {}
}

test "a crash forgets a scroll, but not a message" {
  var phone = synced_phone()
  phone.scroll(2)
  phone.act(:post("hi"))
  _ = phone.poll(2, 2)
  phone.crash()
  expect phone.poll(3, 2) == [sync_request(3), :send([Action { serial: 1, act: :post("hi") }])]
}

test "a jump to a message that's held replaces a scroll that's still waiting" {
  var phone = synced_phone()
  phone.scroll(2)
  phone.jump(9, 2)
  expect phone.poll(2, 2).is_empty()
}

test "a new action, or room in the batch, doesn't wait for the retry" {
  var phone = synced_phone()
  for n in 1..=51 {
    phone.act(:post("text {n}"))
    expect phone.poll(2, 2) is [:send(actions)] and actions.size == min(n, 50)
  }

  expect phone.poll(3, 2).is_empty()
  phone.receive(:page(page([post(10, "bob")], newest: 10)))
  expect phone.poll(3, 2) is [:send(batch)] and batch.last()?.serial == 51
}

// Each of these gives a phone something to ask for.
type Occasion = heartbeat | reconnect | crash | post | scroll | mark_read

fn Phone.meet(edit self, occasion: Occasion) {
  match occasion {
    :heartbeat => {}
    :reconnect => @reconnect()
    :crash => @crash()
    :post => @act(:post("hi"))
    :scroll => @scroll(1)
    :mark_read => @mark_read()
  }
}

test "no old reply passes for the answer to a lost request" (
  earlier: List<Occasion>,
  last: Occasion,
) {
  var phone = Phone.new("bob")
  var server = Server.new()
  var replies = List<Reply>()
  var now: Tick = 1
  for index, occasion in earlier {
    // Ann posts two messages to a page of one, and their pushes are lost, which leaves a gap.
    posts = List.filled_by(2, n => Action { serial: 2 * index + n + 1, act: :post("hi") })
    _ = server.handle("ann", :send(posts))

    phone.meet(occasion)
    for request in phone.poll(now, 1) {
      answers = server.handle("bob", request)
      phone.receive(answers[0].reply)
      replies.push(answers[0].reply)
    }

    now += 20
  }

  phone.meet(last)
  lost = phone.poll(now, 1)
  for reply in replies { phone.receive(reply) }
  expect not lost.is_empty() and phone.poll(now + 4, 1).is_empty()
  expect phone.poll(now + 5, 1) == lost
}
