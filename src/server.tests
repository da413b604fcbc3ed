import ./protocol { Act }
import ./samples { page, post }
import ./stretches { Span }

fn sending(serial: Int, act: Act) -> Request { :send([Action { serial, act }]) }

fn with_posts(count: Int) -> Server {
  var server = Server.new()
  for serial in 1..=count {
    _ = server.handle("ann", sending(serial, :post("text {serial}")))
  }

  server
}

test "a fetch gets the messages that it names" {
  var server = with_posts(5)
  expect server.handle("bob", :fetch(Span { first: 2, last: 3 }))
    == [Outgoing { to: "bob", reply: :page(page([post(2), post(3)], newest: 5)) }]
}

test "a sync gets the newest page, and amendments of older messages" {
  var server = with_posts(5)
  _ = server.handle("ann", sending(6, :delete(1)))
  sent = server.handle("bob", :sync(1, Head { version: 1, newest: 1 }, 2, 0))
  expect sent[0].reply.update().messages == [post(4), post(5)]
  expect sent[0].reply.update().amendments.map(amendment => amendment.id) == [1]
}

test "a repeat is acknowledged with the server's copy, and isn't pushed again" {
  var server = Server.new()
  _ = server.handle("bob", :sync(1, Head {}, 2, 0))
  expect server.handle("ann", sending(1, :post("text 1"))).map(sent => sent.to) == ["ann", "bob"]
  expect server.handle("ann", sending(1, :post("text 1")))
    == [Outgoing { to: "ann", reply: :ack(1, [], page([post(1)], newest: 1)) }]
}

test "a crash keeps the messages, and forgets who was connected" {
  var server = with_posts(1)
  server.crash()
  expect server.handle("bob", sending(1, :post("hi"))).map(sent => sent.to) == ["bob"]
  expect server.conversation.messages.size == 2
}

// Syncs, and returns whom the server tells of which marker.
fn Server.markers_sent(edit self, device: Str, last_read: Size) -> List<(Text, Size?)> {
  @handle(device, :sync(1, Head {}, 2, last_read)).map(sent => (sent.to, sent.reply.last_read()))
}

test "the furthest marker wins, and is pushed only to her other devices, when it moves" {
  var server = with_posts(5)
  for device in ["bob", "anna", "bob/ann"] { _ = server.markers_sent(device, 0) }
  expect server.markers_sent("ann/laptop", 3) == [("ann/laptop", 3), ("ann", 3)]
  expect server.markers_sent("ann", each(2, 3)) == [("ann", 3)]
  expect server.markers_sent("bob", 0) == [("bob", 0)]

  server.crash()
  expect server.markers_sent("ann/tablet", 0) == [("ann/tablet", 3)]
  expect server.conversation.head().version == 5
}
