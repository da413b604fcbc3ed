// What a phone's user has done that's still pending. A post waits here until the phone has the
// server's copy. An amendment waits until it's acknowledged and the phone can show how it came out,
// so it may still be here after the server has confirmed it.
import ./protocol { Act, Action, Serial, Version }

// Posts and amendments wait apart, so that the newest post can be reached however many amendments
// came after it. Their serials say how the two interleave.
pub type Outbox {
  pub readonly posts: Deque<Action> = Deque(),
  pub readonly amendments: Deque<Action> = Deque(),
  pub readonly last_serial: Size = 0,
  // The highest serial that has ever left the phone. Whatever is up to there may reach the server.
  pub readonly last_sent: Size = 0,
  // The serials of all the posts that were ever taken back.
  pub readonly taken_back: ProofOnly<SpecSet<Int>> = proof_only(SpecSet<Int>()),
  // All that the user has ever done on this phone, in the order of its serials.
  pub readonly acts: ProofOnly<List<Act>> = proof_only([]),
}
  claim @acts.size == @last_serial
  claim every post in @posts { @acts.get(post.serial - 1) == post.act }
  claim every amendment in @amendments { @acts.get(amendment.serial - 1) == amendment.act }
  claim every method except [add] { @acts == old @acts }

  claim every post in @posts { post.act is :post(_) and post.serial <= @last_serial }
  claim every amendment in @amendments {
    amendment.act is not :post(_) and amendment.serial <= @last_serial
  }

  // No serial is here twice.
  claim is_oldest_first(@posts.items()) and is_oldest_first(@amendments.items())
  claim every post in @posts {
    every amendment in @amendments { post.serial != amendment.serial }
  }

  // What was taken back is gone for good, and its serial is never used again.
  claim every post in @posts { not @taken_back.has(post.serial) }
  claim every amendment in @amendments { not @taken_back.has(amendment.serial) }
  claim every serial: Int {
    if @taken_back.has(serial) { serial <= @last_serial }
  }

  claim every method except [unsend] { identical(@taken_back, old @taken_back) }

  // Only a send stops a post from being taken back.
  claim @last_sent <= @last_serial
  claim every method except [send] { @last_sent == old @last_sent }

pub spec fn is_oldest_first(actions: [Action]) -> Bool {
  every i in 0..actions.size {
    every j in i + 1..actions.size { actions[i].serial < actions[j].serial }
  }
}

// Whether these are the oldest actions, in order, with none left out.
pub spec fn Outbox.starts_with(self, actions: [Action]) -> Bool {
  is_oldest_first(actions)
    and (every action in actions { @posts.has(action) or @amendments.has(action) })
    and (every post in @posts { actions.has(post) or are_older(actions, post) })
    and every amendment in @amendments { actions.has(amendment) or are_older(actions, amendment) }
}

spec fn are_older(actions: [Action], later: Action) -> Bool {
  every action in actions { action.serial < later.serial }
}

// Whether the action with this serial has left the phone.
pub spec fn Outbox.has_sent(self, serial: Int) -> Bool {
  serial <= @last_sent and not @taken_back.has(serial)
}

pub spec fn Outbox.can_unsend(self) -> Bool {
  @posts.last() is some(post) and post.serial > @last_sent
}

// Whether an act has joined the end of its queue with the newest serial, and nothing has left.
pub spec fn gained_only(before: Outbox, after: Outbox, act: Act) -> Bool {
  (was, now, is_other_queue_the_same) = if act is :post(_) {
    (before.posts, after.posts, after.amendments == before.amendments)
  } else {
    (before.amendments, after.amendments, after.posts == before.posts)
  }

  after.acts == before.acts + [act]
    and now.last() is some(action)
    and action.serial == after.last_serial
    and action.act == act
    and now.items() == was.items() + [action]
    and is_other_queue_the_same
}

// Whether the newest post is gone and recorded as taken back, and everything else is still pending.
pub spec fn lost_only_newest_post(before: Outbox, after: Outbox) -> Bool {
  before.posts.last() is some(post)
    and before.posts.items() == after.posts.items() + [post]
    and after.taken_back == before.taken_back.with_key(post.serial)
    and after.last_sent == before.last_sent
    and after.amendments.size == before.amendments.size
    and every at in 0..before.amendments.size {
      after.amendments[at]
        == Action { ..before.amendments[at], skipped_serials: after.amendments[at].skipped_serials }
    }
}

pub table CantUnsend | reason: Str {
  no_message         | "no message is pending on this phone"
  already_sent       | "that message has already left this phone, so others may see it"
}

pub fn Outbox.new() -> Outbox { Outbox {} }

pub fn Outbox.size(self) -> Int { @posts.size + @amendments.size }

pub fn Outbox.is_empty(self) -> Bool { @size() == 0 }

// Adds an action, with the next serial.
pub fn Outbox.add(edit self, act: Act, seen: Version) {
  // The last action that wasn't taken back has either been sent, or is still here.
  newest_pending = max(@posts.last()?.serial else 0, @amendments.last()?.serial else 0)
  skipped_serials = @last_serial - max(@last_sent, newest_pending)
  @last_serial += 1
  @acts = proof_only(@acts + [act])
  action = Action { serial: @last_serial, act, seen, skipped_serials }
  if act is :post(_) { @posts.push_back(action) } else { @amendments.push_back(action) }
}

// Takes back the newest post, unless it has ever been sent.
pub fn Outbox.unsend(edit self) {
  claim succeeds == (old self).can_unsend()
  claim if succeeds { lost_only_newest_post(old self, self) } else { identical(self, old self) }

  post = @posts.last() else fail CantUnsend.no_message
  if post.serial <= @last_sent { fail CantUnsend.already_sent }

  // The amendment that comes next has to tell the server, of this post and of any just before it.
  next = @amendments.size.partition_point(at => @amendments[at].serial < post.serial)
  if next < @amendments.size {
    @amendments[next].skipped_serials += post.skipped_serials + 1
  }

  @taken_back = proof_only(@taken_back.with_key(post.serial))
  @posts.pop_back()
}

// Returns the oldest actions for a send. From now on, none of them can be taken back.
pub fn Outbox.send(edit self, limit: Size) -> List<Action> {
  claim result.size == min(limit, @size()) and @starts_with(result)
  claim every action in result { @has_sent(action.serial) }
  claim @last_sent == max(old @last_sent, result.last()?.serial else 0)

  batch: List<Action> = @oldest(limit).map(action => copy action)
  if batch.last() is some(action) { @last_sent = max(@last_sent, action.serial) }
  batch
}

// Returns every action, oldest first.
pub fn Outbox.actions(self) -> List<read Action> {
  claim result.size == @size() and @starts_with(result)
  claim every post in @posts { result.has(post) }
  claim every amendment in @amendments { result.has(amendment) }

  @oldest(@size())
}

// Returns at most `limit` actions, oldest first.
fn Outbox.oldest(self, limit: Size) -> List<read Action> {
  claim result.size == min(limit, @size()) and @starts_with(result)

  count = min(limit, @size())
  var actions = List<read Action>(), post_at: Size = 0, amendment_at: Size = 0
  actions.reserve(count)
  while actions.size < count {
    invariant actions.size == post_at + amendment_at
    invariant post_at <= @posts.size and amendment_at <= @amendments.size
    invariant is_oldest_first(actions)
    invariant every action in actions { @posts.has(action) or @amendments.has(action) }
    invariant every i in 0..post_at { actions.has(@posts[i]) }
    invariant every i in 0..amendment_at { actions.has(@amendments[i]) }
    invariant every i in post_at..@posts.size { are_older(actions, @posts[i]) }
    invariant every i in amendment_at..@amendments.size { are_older(actions, @amendments[i]) }

    if amendment_at == @amendments.size
        or (post_at < @posts.size and @posts[post_at].serial < @amendments[amendment_at].serial) {
      actions.push(@posts[post_at])
      post_at += 1
    } else {
      actions.push(@amendments[amendment_at])
      amendment_at += 1
    }
  }

  actions
}

// Drops the posts that have these serials. It never visits any after the last of them, since a
// reply is about one batch at most, and the backlog behind that may be huge.
pub fn Outbox.drop_posts(edit self, serials: [Serial]) {
  claim every post in @posts { (old @posts).has(post) }
  claim every post in old @posts { @posts.has(post) == not serials.has(post.serial) }

  last = serials.max() else return
  var at: Size = 0
  while at < @posts.size and @posts[at].serial <= last {
    invariant every i in 0..at { not serials.has(@posts[i].serial) }
    invariant every post in old @posts { @posts.has(post) or serials.has(post.serial) }

    if serials.has(@posts[at].serial) { @posts.remove(at) } else { at += 1 }
  }
}

// Drops the edits and deletions up to serial `last`.
pub fn Outbox.drop_amendments(edit self, last: Size) {
  claim every amendment in @amendments { (old @amendments).has(amendment) }
  claim every amendment in old @amendments {
    @amendments.has(amendment) == (amendment.serial > last)
  }

  while @amendments.first() is some(amendment) and amendment.serial <= last {
    @amendments.pop_front()
  }
}
