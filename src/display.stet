// Words a phone's timeline, the server's messages and the network's totals, as lines of text.
import ./account { Account }
import ./protocol { Act, Message }
import ./stretches { Id, Span }
import ./timeline { Row }
import ./world { PhoneNode, World }

// It's there because other messages may turn out to lie above the pending ones.
const divider = "  --- not yet confirmed ---"

pub fn phone_lines(node: PhoneNode) -> List<Text> {
  spec shown = node.phone.account
  spec rows = timeline.rows(shown.history)
  spec edits = shown.turned_down_edits()
  spec pending = shown.outbox.actions()
  spec above_edits = 1 + rows.size + Int(pending.size > 0) + pending.size

  // Each row, pending action and turned-down edit has one line, in order, and there are no others.
  claim result.size == above_edits + edits.size
  claim result[0] == heading(node)
  claim every index, row in rows { result[1 + index] == row_line(row, shown) }
  claim if pending.size > 0 { result[1 + rows.size] == divider }
  claim every index, action in pending {
    result[2 + rows.size + index] == pending_line(shown.user(), action.act)
  }

  claim every index, (id, text) in edits {
    result[above_edits + index] == turned_down_line(id, text)
  }

  account = node.phone.account
  var lines: List<Text> = [heading(node)]
  for row in timeline.rows(account.history) { lines.push(row_line(row, account)) }
  if not account.outbox.is_empty() { lines.push(divider) }
  for action in account.outbox.actions() { lines.push(pending_line(account.user(), action.act)) }
  for (id, text) in account.turned_down_edits() { lines.push(turned_down_line(id, text)) }
  lines
}

fn heading(node: PhoneNode) -> Text {
  status = if not node.is_running {
    " (crashed)"
  } else if node.is_online {
    ""
  } else {
    " (offline)"
  }

  "{node.phone.account.device}{status}: {unread_text(node.phone.account)}"
}

fn unread_text(account: Account) -> Text {
  count = match account.unread() {
    :exact(count) => "{count} unread (exact)"
    :minimum(count) => "{count} unread (minimum)"
  }

  marker = if account.last_read > 0 { " after #{account.last_read}" } else { "" }
  "{count}{marker}, as of change {account.history.synced.version}"
}

fn row_line(row: Row, account: Account) -> Text {
  match row {
    :message(message) => message_line(message)
    :gap(gap) => gap_line(gap, account)
  }
}

// Labels go before the colon, where a message's own text can't imitate them.
fn message_line(message: Message) -> Text {
  start = "  #{message.id} {message.origin.author()}"
  match message.revision.body {
    :posted(text) => "{start}: {text}"
    :edited(text) => "{start} (edited): {text}"
    :deleted => "{start} (deleted)"
  }
}

// The screen has no word for an amendment, so it calls those that are waiting "changes".
fn gap_line(gap: Span, account: Account) -> Text {
  var amended = 0
  for id in gap.first..=gap.last {
    if account.history.messages.revisions.has(id) { amended += 1 }
  }

  ids = if gap.first == gap.last { "#{gap.first}" } else { "#{gap.first} to #{gap.last}" }
  waiting = if amended > 0 { ", {amended.with_noun("change", "changes")} waiting" } else { "" }
  "  ~~~ gap: {ids} not fetched{waiting} ~~~"
}

// A pending edit doesn't show its text, since the message may have been deleted by now.
fn pending_line(user: Str, act: Act) -> Text {
  match act {
    :post(text) => "  {user}: {text}"
    :edit(id, _) => "  editing #{id}"
    :delete(id) => "  deleting #{id}"
  }
}

fn turned_down_line(id: Id, text: Str) -> Text { "  ! edit of #{id} turned down: {text}" }

pub fn server_lines(world: World) -> List<Text> {
  conversation = world.server.conversation
  status = if world.is_server_running { "" } else { " (crashed)" }
  count = conversation.messages.size.with_noun("message", "messages")
  var lines: List<Text> = ["server{status}: {count}, as of change {conversation.head().version}"]
  for message in conversation.messages { lines.push(message_line(message)) }
  lines
}

pub fn network_line(world: World) -> Text {
  network = world.network
  "network at tick {world.now}: {network.sent.with_noun("packet", "packets")} sent, "
    + "{network.times_struck(:lose)} lost, {network.times_struck(:repeat)} repeated, "
    + "{network.times_struck(:delay)} delayed, {world.crashes.with_noun("crash", "crashes")}"
}
