// The rules that a phone follows: what it asks the server for, and when it asks again.
import ./account { Account, holds_copy }
import ./history { only_advances }
import ./outbox { lost_only_newest_post }
import ./past { Past }
import ./protocol { Act, PageSize, Reply, Request, Tick }
import ./stretches { Id, Span }

const retry_ticks = 5

// A phone that seems to be up to date still asks now and then, as the last push may have been lost.
const heartbeat_ticks = 20

// Keeps each retry small when a long outbox is waiting.
const max_batch = 50

// What a phone has only in memory. A time of 0 means at once.
type Session {
  send_at: Tick = 0,
  wanted: Span? = none,  // The page that the user is waiting for.
  fetch_at: Tick = 0,
  last_sync: Tick? = none,
  open_sync: Tick? = none,  // When the sync that has no answer yet was first asked.
}

pub type Phone { pub readonly account: Account, session: Session = Session {} }
  // Nothing that happens to a phone, even a crash, undoes a change or loses its user's message.
  claim every method {
    only_advances(old @account.history.messages, @account.history.messages)
  }
  claim every method except [unsend] {
    every post in old @account.outbox.posts {
      @account.outbox.posts.has(post) or holds_copy(@account.history, @account.device, post.serial)
    }
  }

  claim every method except [unsend] {
    identical(@account.outbox.taken_back, old @account.outbox.taken_back)
  }

  // What has been sent is never taken back, even after a crash.
  claim every method {
    every serial: Int {
      if (old @account).outbox.has_sent(serial) { @account.outbox.has_sent(serial) }
    }
  }

  claim every method except [poll] { @account.outbox.last_sent == old @account.outbox.last_sent }
  claim every method except [receive] { identical(@account.history, old @account.history) }
  claim every method except [act] { @account.outbox.acts == old @account.outbox.acts }

  // Nothing counts as read until the user says so, here or on another device.
  claim every method { @account.last_read >= old @account.last_read }
  claim every method except [mark_read, receive] { @account.last_read == old @account.last_read }

  // A phone waits for a page until it has it, unless it crashes or its user goes elsewhere. It
  // never wants one of its own accord.
  claim every method except [crash, scroll, jump, want] {
    @session.wanted == old @session.wanted
      or (@session.wanted is none and old @session.wanted is some(page) and @holds_all(page))
  }

pub fn Phone.new(device: Str) -> Phone { Phone { account: Account.new(device) } }

pub fn Phone.crash(edit self) { @session = Session {} }

// Stops waiting on the requests from before the connection was lost.
pub fn Phone.reconnect(edit self) { @session = Session { wanted: @session.wanted } }

pub fn Phone.act(edit self, act: Act) {
  claim if act is :post(_) { succeeds }
  claim if succeeds { @account.outbox.acts == old @account.outbox.acts + [act] }

  @account.queue(act)
  @session.send_at = 0
}

// The server needn't hear of this, so any retry keeps its time.
pub fn Phone.unsend(edit self) {
  claim succeeds == (old @account).outbox.can_unsend()
  claim if fails { identical(self, old self) }

  // Rule 10: every edit and deletion stays, in its order.
  claim if succeeds { lost_only_newest_post(old @account.outbox, @account.outbox) }
  claim @session == old @session

  @account.unsend()
}

pub fn Phone.mark_read(edit self) {
  claim @account.last_read == @account.history.latest.newest

  // The server is told at the next poll, by a new sync that no earlier answer can pass for.
  claim if @account.last_read > old @account.last_read {
    @session.last_sync is none and @session.open_sync is none
  }

  before = @account.last_read
  @account.mark_read()
  if @account.last_read == before { return }
  @session.last_sync = none
  @session.open_sync = none
}

// Scrolls up to the first gap, and asks for the page at its newer end.
pub fn Phone.scroll(edit self, page_size: PageSize) {
  spec held = (old @account).history.messages.origins
  spec newest = (old @account).history.latest.newest

  // If anything is missing, it asks for a page that has the newest such message, and none that's
  // held. So scrolling always gets further.
  claim every id in 1..=newest {
    if not held.has(id) {
      @session.wanted is some(page)
        and id <= page.last <= newest
        and page.last - page.first < page_size
        and every other in page.first..=page.last { not held.has(other) }
    }
  }

  history = @account.history
  gap = history.messages.stretches.newest_gap(history.latest.newest) else return
  @want(Span { first: max(gap.first, gap.last - page_size + 1), last: gap.last })
}

pub type NoSuchMessage {}

// Goes to a message, as by a link or a search. If it's in a gap, asks for the page that it starts.
pub fn Phone.jump(edit self, id: Id, page_size: PageSize) {
  claim if fails { identical(self, old self) }

  history = @account.history
  if id > history.latest.newest { fail NoSuchMessage {} }
  @session.wanted = none
  gap = history.messages.stretches.gap_around(id, history.latest.newest) else return
  @want(Span { first: id, last: id + min(gap.last - id, page_size - 1) })
}

fn Phone.want(edit self, page: Span) {
  @session.wanted = page
  @session.fetch_at = 0
}

// Takes any reply, even to a request that the phone has repeated or forgotten.
pub fn Phone.receive(edit self, reply: Reply) {
  claim @account.history.has_heard(reply.update())
  claim @account.last_read == max(old @account.last_read, reply.last_read() else 0)
  claim every past: Past {
    if past.is_possible()
        and past.confirms(reply.update())
        and (old @account).history.follows(past) {
      @account.history.follows(past)
    }
  }

  waiting = @account.outbox.size()

  // allow(slow-guard): the check reads each of the update's messages once, as applying it does.
  @account.receive(reply.update())
  if reply.last_read() is some(last_read) { @account.share_marker(last_read) }
  match reply {
    :ack(last_applied, verdicts, _) => @account.acknowledge(last_applied, verdicts)
    :news(asked_at, _, _) => if @session.open_sync == asked_at { @session.open_sync = none }
    :page(_) | :push(_) | :marker(_, _) => {}
  }

  // There's room in the next batch for more of the outbox.
  if @account.outbox.size() < waiting { @session.send_at = 0 }
  if @session.wanted is some(page) and @holds_all(page) { @session.wanted = none }
}

fn Phone.holds_all(self, page: Span) -> Bool {
  every id in page.first..=page.last { @account.history.messages.origins.has(id) }
}

// Returns the requests that are due. It's called on every tick that the phone is connected.
pub fn Phone.poll(edit self, now: Tick, page_size: PageSize) -> List<Request> {
  // It fetches the page that the user is waiting for, and no other.
  claim every page: Span {
    result.has(:fetch(page)) == (@session.wanted == page and now >= old @session.fetch_at)
  }

  // While anything is unconfirmed, it keeps sending the oldest of it.
  claim if not @account.outbox.is_empty() and now >= old @session.send_at {
    @session.send_at == now + 5 and any request in result {
      request is :send(actions) and actions.size > 0 and @account.outbox.starts_with(actions)
    }
  }

  // All that it sends is saved as sent.
  claim every request in result {
    if request is :send(actions) {
      every action in actions { @account.outbox.has_sent(action.serial) }
    }
  }

  // A sync starts where the phone has caught up to, so its answer can't skip a change. It tells
  // the server how far the user has read.
  claim every request in result {
    if request is :sync(_, since, _, last_read) {
      since == @account.history.synced and last_read == @account.last_read
    }
  }

  claim if old @session.last_sync is none {
    any request in result { request is :sync(_, _, _, _) }
  }

  var requests = List<Request>()
  if @is_sync_due(now) {
    asked_at = @session.open_sync else now
    requests.push(:sync(asked_at, @account.history.synced, page_size, @account.last_read))
    @session.last_sync = now
    @session.open_sync = asked_at
  }

  if not @account.outbox.is_empty() and now >= @session.send_at {
    requests.push(:send(@account.send(max_batch)))
    @session.send_at = now + retry_ticks
  }

  if @session.wanted is some(page) and now >= @session.fetch_at {
    requests.push(:fetch(page))
    @session.fetch_at = now + retry_ticks
  }

  requests
}

fn Phone.is_sync_due(self, now: Tick) -> Bool {
  last_sync = @session.last_sync else return true
  seems_current = @session.open_sync is none and not @account.history.is_behind()
  now - last_sync >= if seems_current { heartbeat_ticks } else { retry_ticks }
}

// Whether the phone is still waiting to send or to fetch something for its user.
pub fn Phone.is_busy(self) -> Bool {
  not @account.outbox.is_empty() or @session.wanted is not none
}
