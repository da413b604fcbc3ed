// What a phone keeps on its disk: the history, what it has yet to send, and how far its user has
// read. Each method stands for one transaction, so a crash falls between two calls.
part amendment_rules

import ./amendment_tracker { AmendmentTracker, Refusal, holds_outcome, turns_down }
import ./history { History, only_advances }
import ./outbox { Outbox, gained_only, lost_only_newest_post }
import ./past { Past }
import ./protocol { Act, Action, Update, Verdict, Version, user_of }
import ./stretches { Id }
import ./unread { Unread }

pub type Account {
  pub readonly device: Text,
  pub readonly history: History = History.new(),
  pub readonly outbox: Outbox = Outbox.new(),
  tracker: AmendmentTracker = AmendmentTracker.new(),
  pub readonly last_read: Size = 0,
}
  claim every method { only_advances(old @history.messages, @history.messages) }
  claim every method except [queue] { @outbox.acts == old @outbox.acts }
  claim every method except [unsend] { identical(@outbox.taken_back, old @outbox.taken_back) }

  // No serial is used again.
  claim every _, origin in @history.messages.origins {
    origin.device != @device or origin.serial <= @outbox.last_serial
  }

  // Each post is in the outbox or in the history, and never both, unless it was taken back.
  claim every index, act in @outbox.acts {
    if act is :post(_) {
      (any post in @outbox.posts { post.serial == index + 1 })
        or holds_copy(@history, @device, index + 1)
        or @outbox.taken_back.has(index + 1)
    }
  }

  claim every post in @outbox.posts { not holds_copy(@history, @device, post.serial) }
  claim every method except [unsend] {
    every post in old @outbox.posts {
      @outbox.posts.has(post) or holds_copy(@history, @device, post.serial)
    }
  }

  // These are about edits and deletions, and amendment_rules.stet spells them out.
  claim remembers(@tracker, @outbox.acts)
  claim amends_nothing_it_deleted(@outbox.acts)
  claim deletions_wait_until_shown(@outbox, @history)
  claim turned_down_edits_are_latest(@tracker, @outbox.acts)
  claim every method except [acknowledge] { ends_no_amendment(old @outbox, @outbox) }
  claim every method except [queue, acknowledge, mark_read] { identical(@tracker, old @tracker) }

  // Only reading, here or on another device, moves the read marker, and never back, or past what
  // the phone has heard of.
  claim @last_read <= @history.latest.newest
  claim every method { @last_read >= old @last_read }
  claim every method except [mark_read, share_marker] { @last_read == old @last_read }

pub spec fn holds_copy(history: History, device: Str, serial: Int) -> Bool {
  any _, origin in history.messages.origins { origin.device == device and origin.serial == serial }
}

pub fn Account.new(device: Str) -> Account {
  claim result.last_read == 0

  Account { device }
}

pub fn Account.user(self) -> Str { user_of(@device) }

pub fn Account.refusal_to_amend(self, id: Id) -> Refusal? {
  @tracker.refusal(@history.messages, @user(), id)
}

// Puts what the user did in the outbox.
pub fn Account.queue(edit self, act: Act) {
  claim if act is :post(_) { succeeds }
  claim if act is :edit(id, _) | :delete(id) { succeeds == may_amend(old self, id) }
  claim if fails { identical(self, old self) }
  claim if succeeds { gained_only(old @outbox, @outbox, act) }
  claim if succeeds { drops_own_turned_down_edit(old self, self, act) }

  // An edit says just what the phone had heard of its message when it was made.
  claim if succeeds and act is :edit(id, _) {
    @outbox.amendments.last()?.seen == @history.messages.revisions.get(id)?.version
  }

  var seen: Version = 0
  if act is :edit(id, _) | :delete(id) {
    if @refusal_to_amend(id) is some(refusal) { fail refusal }
    seen = @history.messages.revisions[id].version
    @tracker.begin(@outbox.last_serial + 1, id, is_deletion: act is :delete(_))
  }

  @outbox.add(act, seen)
}

pub fn Account.unsend(edit self) {
  claim succeeds == (old @outbox).can_unsend()
  claim if succeeds { lost_only_newest_post(old @outbox, @outbox) }
  claim if fails { identical(self, old self) }
  claim identical(self, Account { ..old self, outbox: @outbox })

  @outbox.unsend()
}

// Saves that a batch is leaving before it does, so that a crash can't make it seem unsent.
pub fn Account.send(edit self, limit: Size) -> List<Action> { @outbox.send(limit) }

// Applies an update, and matches this phone's pending messages with the server's copies in it. A
// copy counts however it came, so a lost acknowledgment can't leave a message showing twice.
pub fn Account.receive(edit self, update: Update) {
  // The server can't have a message from this phone that it never sent.
  require every message in update.messages {
    message.origin.device != @device or message.origin.serial <= @outbox.last_serial
  }

  claim @history.has_heard(update)
  claim every past: Past {
    if past.is_possible() and past.confirms(update) and (old @history).follows(past) {
      @history.follows(past)
    }
  }

  @history.apply(update)
  if @outbox.is_empty() { return }

  origins = update.messages.map(message => @history.messages.origins[message.id])
  serials = origins.filter(origin => origin.device == @device).map(origin => origin.serial)
  prove every origin in origins { origin.device != @device or serials.has(origin.serial) }
  prove every id, origin in @history.messages.origins {
    origins.has(origin) or (old @history).messages.origins.get(id) == origin
  }

  @outbox.drop_posts(serials)
}

// Drops the amendments that the server has dealt with and that the phone can show. Posts wait for
// their copies.
pub fn Account.acknowledge(edit self, last_applied: Size, verdicts: [Verdict]) {
  claim @outbox.posts == old @outbox.posts
  claim shows_ended_edits(old self, self, verdicts)
  claim ends_all_that_it_can_show(old self, self, last_applied, verdicts)
  claim keeps_turned_down_edits(old self, self, verdicts)

  last_settled = @tracker.settle(@outbox, @history.messages, last_applied, verdicts)
  @outbox.drop_amendments(last_settled)
}

pub fn Account.turned_down_edits(self) -> List<(Id, Text)> {
  claim lists_turned_down_edits(self, result)

  @tracker.turned_down_edits(@history.messages)
}

// Marks everything that the phone knows of as read, including what's in its gaps.
pub fn Account.mark_read(edit self) {
  claim @last_read == @history.latest.newest and @tracker.turned_down.is_empty()

  // Nothing that was on the screen can turn up as unread later.
  claim every id, _ in @history.messages.origins { id <= @last_read }

  @last_read = @history.latest.newest
  @tracker.dismiss_turned_down_edits()
}

// Takes the marker that the user's devices share, unless this one has read further.
pub fn Account.share_marker(edit self, last_read: Size) {
  // A marker comes with an update, which says that there are that many messages.
  require last_read <= @history.latest.newest
  claim @last_read == max(old @last_read, last_read)

  @last_read = max(@last_read, last_read)
}

pub fn Account.unread(self) -> Unread { unread.count(@history, @user(), @last_read) }
