import random
import ./protocol { Action, Head, Tick, Update }
import ./samples { first_sync_answer, page, post, push }
import ./server { Server }

// A phone that synced at tick 1, and got the last two of nine messages.
fn synced_phone() -> Phone {
  var phone = Phone.new("bob")
  _ = phone.poll(1, 2)
  phone.receive(:news(1, 0, first_sync_answer([post(8), post(9)], newest: 9)))
  phone
}

fn fetching(first: Id, last: Id) -> List<Request> { [:fetch(Span { first, last })] }

fn sync_request(asked_at: Tick, last_read: Size = 0) -> Request {
  :sync(asked_at, Head { version: 9, newest: 9 }, 2, last_read)
}

test "a phone syncs rarely, unless it knows that it has missed something" {
  var phone = synced_phone()
  expect phone.poll(20, 2).is_empty()
  expect phone.poll(21, 2) == [sync_request(21)]

  var behind = synced_phone()
  behind.receive(:push(push(1, :deleted, version: 11, newest: 9)))
  expect behind.poll(6, 2) == [sync_request(6)]
}

test "a slow answer still counts once its sync has been retried" {
  var phone = synced_phone()
  for now in [21, 26] { expect phone.poll(now, 2) == [sync_request(21)] }
  phone.receive(:news(21, 0, page([], newest: 9)))
  expect phone.poll(45, 2).is_empty()
  expect phone.poll(46, 2) == [sync_request(46)]
}

test "reading starts a sync only if it moves the marker" {
  var phone = synced_phone()
  phone.mark_read()
  expect phone.poll(2, 2) == [sync_request(2, last_read: 9)]
  phone.mark_read()
  expect phone.poll(3, 2).is_empty()
}

test "the answer to a sync from before I read neither unreads anything nor stops the retry" {
  var phone = synced_phone()
  expect phone.poll(21, 2) == [sync_request(21)]
  phone.mark_read()
  expect phone.poll(22, 2) == [sync_request(22, last_read: 9)]
  phone.receive(:news(21, 4, page([], newest: 9)))
  expect phone.poll(27, 2) == [sync_request(22, last_read: 9)]
}

test "a scroll asks again until its page arrives" {
  var phone = synced_phone()
  phone.scroll(2)
  expect phone.poll(2, 2) == fetching(6, 7)
  expect phone.poll(6, 2).is_empty()
  expect phone.poll(7, 2) == fetching(6, 7)

  phone.receive(:page(page([post(6), post(7)], newest: 9)))
  expect phone.poll(12, 2).is_empty() and not phone.is_busy()
}

test "a jump asks for nothing that the phone holds" {
  var phone = synced_phone()
  phone.jump(3, 2)
  expect phone.poll(2, 2) == fetching(3, 4)
  phone.jump(3, Int.max_value())
  expect phone.poll(3, 2) == fetching(3, 7)
  expect phone.jump(10, 2) fails NoSuchMessage {}
}

test "a crash forgets a scroll, but not a message" {
  var phone = synced_phone()
  phone.scroll(2)
  phone.act(:post("hi"))
  _ = phone.poll(2, 2)
  phone.crash()
  expect phone.poll(3, 2) == [sync_request(3), :send([Action { serial: 1, act: :post("hi") }])]
}

test "a jump to a message that's held replaces a scroll that's still waiting" {
  var phone = synced_phone()
  phone.scroll(2)
  phone.jump(9, 2)
  expect phone.poll(2, 2).is_empty()
}

test "a new action, or room in the batch, doesn't wait for the retry" {
  var phone = synced_phone()
  for n in 1..=51 {
    phone.act(:post("text {n}"))
    expect phone.poll(2, 2) is [:send(actions)] and actions.size == min(n, 50)
  }

  expect phone.poll(3, 2).is_empty()
  phone.receive(:page(page([post(10, "bob")], newest: 10)))
  expect phone.poll(3, 2) is [:send(batch)] and batch.last()?.serial == 51
}

// Each of these gives a phone something to ask for.
type Occasion = heartbeat | reconnect | crash | post | scroll | mark_read

fn Phone.meet(edit self, occasion: Occasion) {
  match occasion {
    :heartbeat => {}
    :reconnect => @reconnect()
    :crash => @crash()
    :post => @act(:post("hi"))
    :scroll => @scroll(1)
    :mark_read => @mark_read()
  }
}

test "no old reply passes for the answer to a lost request" (
  earlier: List<Occasion>,
  last: Occasion,
) {
  var phone = Phone.new("bob")
  var server = Server.new()
  var replies = List<Reply>()
  var now: Tick = 1
  for index, occasion in earlier {
    // Ann posts two messages to a page of one, and their pushes are lost, which leaves a gap.
    posts = List.filled_by(2, n => Action { serial: 2 * index + n + 1, act: :post("hi") })
    _ = server.handle("ann", :send(posts))

    phone.meet(occasion)
    for request in phone.poll(now, 1) {
      answers = server.handle("bob", request)
      phone.receive(answers[0].reply)
      replies.push(answers[0].reply)
    }

    now += 20
  }

  phone.meet(last)
  lost = phone.poll(now, 1)
  for reply in replies { phone.receive(reply) }
  expect not lost.is_empty() and phone.poll(now + 4, 1).is_empty()
  expect phone.poll(now + 5, 1) == lost
}

// Ann's phone and the server, with every packet between them kept so that it can arrive again.
type Exchange {
  phone: Phone = Phone.new("ann"),
  server: Server = Server.new(),
  requests: List<Request> = [],
  answers: List<(Request, Reply)> = [],
  // For each edit and deletion, the version that its message had once the server had dealt with it.
  came_out: Map<Int, Int> = Map(),
}

fn Exchange.serve(edit self, request: Request) {
  if request is :send(actions) {
    var trial = copy @server.conversation
    for action in actions {
      trial.apply("ann", action)
      if action.act is :edit(id, _) | :delete(id) {
        _ = @came_out.get_or_insert(action.serial, trial.messages[id - 1].revision.version)
      }
    }
  }

  @answers.push((request, @server.handle("ann", request)[0].reply))
}

// Rule 12, and that nothing is still pending once a send that carried it has been answered.
fn Exchange.answer(edit self, request: Request, reply: Reply) {
  before = copy @phone.account.outbox.amendments
  @phone.receive(reply)
  account = @phone.account
  for action in before {
    if account.outbox.amendments.has(action) {
      expect not (request is :send(carried) and carried.has(action))
    } else if action.act is :edit(id, _) | :delete(id) {
      expect account.history.messages.revisions[id].version >= @came_out[action.serial]
        or (action.act is :edit(_, text) and account.turned_down_edits().has((id, text)))
    }
  }
}

test "an amendment is pending until it's shown, and never past its send's answer, in any order" {
  var rng = random.new(each(0..300))
  var exchange = Exchange {}
  for _ in 0..3 { exchange.phone.act(:post("hi")) }
  for request in exchange.phone.poll(1, 3) { exchange.serve(request) }
  for (request, reply) in copy exchange.answers { exchange.answer(request, reply) }

  for now in 2..80 {
    id = rng.between(1, 3)
    amendment: Act = if rng.chance(0.15) { :delete(id) } else { :edit(id, "text {now}") }
    match rng.below(10) {
      0 => exchange.phone.act(:post("hi"))
      1 | 2 => exchange.phone.act(amendment) catch _ {}
      3 => {
        serial = exchange.server.conversation.last_applied("ann/laptop") + 1
        _ = exchange.server.handle("ann/laptop", :send([
          Action { serial, act: amendment, seen: now },
        ]))
      }
      4 => exchange.phone.crash()
      5..=7 => if rng.choice(exchange.requests) is some(request) { exchange.serve(request) }
      else => if rng.choice(exchange.answers) is some((request, reply)) {
        exchange.answer(request, reply)
      }
    }

    exchange.requests.append(exchange.phone.poll(now, 3))
  }
}
