// The rules in NOTES.md that compare a phone with the server. Each holds for every World, and so
// after any steps, whichever packets were lost, repeated or delayed, and whatever crashed.
part of world

// Rule 1: messages that are side by side on a phone are side by side on the server.
pub proof fn neighbors_are_real(world: World, device: Text) {
  require world.nodes.has(device)

  spec rows = timeline.rows(world.nodes[device].phone.account.history)
  spec real = world.server.conversation.messages
  claim every i in 1..rows.size {
    if rows[i - 1] is :message(above) and rows[i] is :message(below) {
      real.get(above.id - 1)?.origin == above.origin and real.get(above.id)?.origin == below.origin
    }
  }

  holds_real_messages(world, device)
}

// Rule 2: a message says what it really said at some version, and no earlier than the phone's "as
// of".
pub proof fn nothing_is_stale(world: World, device: Text, id: Id) {
  require world.nodes.has(device)

  spec history = world.nodes[device].phone.account.history
  claim if history.messages.get(id) is some(held) {
    world.server.conversation.past.at.get(max(held.revision.version, history.synced.version))
        is some(real)
      and real.get(id - 1) == held
  }

  agrees_with_past(history, world.server.conversation.past)
}

// Rule 3: unless it's taken back, a phone's message is either pending or has a row, and never two.
pub proof fn a_post_appears_once(world: World, device: Text, serial: Serial) {
  require world.nodes.has(device)

  spec account = world.nodes[device].phone.account

  require account.outbox.acts.get(serial - 1) is some(:post(_))
  require not account.outbox.taken_back.has(serial)

  spec rows = timeline.rows(account.history)
  claim (any action in account.outbox.actions() { action.serial == serial })
    != any row in rows { is_copy(row, device, serial) }
  claim every i in 0..rows.size {
    every j in i + 1..rows.size {
      not (is_copy(rows[i], device, serial) and is_copy(rows[j], device, serial))
    }
  }

  holds_real_messages(world, device)
}

// Rule 3, on every other phone: no message has two rows, whichever device sent it.
pub proof fn no_post_appears_twice(world: World, device: Text) {
  require world.nodes.has(device)

  spec rows = timeline.rows(world.nodes[device].phone.account.history)
  claim every i in 0..rows.size {
    every j in i + 1..rows.size {
      if rows[i] is :message(above) and rows[j] is :message(below) { above.origin != below.origin }
    }
  }

  holds_real_messages(world, device)
}

pub spec fn is_copy(row: timeline.Row, device: Str, serial: Int) -> Bool {
  row is :message(message) and message.origin.device == device and message.origin.serial == serial
}

// Rule 4: a count is true of the server's messages at the version that's printed beside it.
pub proof fn unread_counts_are_right(world: World, device: Text) {
  require world.nodes.has(device)

  spec account = world.nodes[device].phone.account
  spec real = world.server.conversation.past.at[account.history.synced.version]
  claim match account.unread() {
    :exact(count) => count == true_count(real, user_of(device), account.last_read)
    :minimum(count) => count <= true_count(real, user_of(device), account.last_read)
  }

  agrees_with_past(account.history, world.server.conversation.past)
}

// Rule 9: a message that was taken back isn't pending, on the server, or in a row on any phone.
pub proof fn nobody_sees_what_was_taken_back(
  world: World,
  device: Text,
  serial: Serial,
  viewer: Text,
) {
  require world.nodes.has(device), world.nodes.has(viewer)

  spec outbox = world.nodes[device].phone.account.outbox

  require outbox.taken_back.has(serial)

  claim every action in outbox.actions() { action.serial != serial }
  claim every message in world.server.conversation.messages {
    message.origin.device != device or message.origin.serial != serial
  }

  claim every row in timeline.rows(world.nodes[viewer].phone.account.history) {
    not is_copy(row, device, serial)
  }

  holds_real_messages(world, viewer)
}

proof fn holds_real_messages(world: World, device: Text) {
  require world.nodes.has(device)
  claim every id, origin in world.nodes[device].phone.account.history.messages.origins {
    world.server.conversation.messages.get(id - 1)?.origin == origin
  }

  spec history = world.nodes[device].phone.account.history
  prove history.messages.are_real(world.server.conversation.past, history.latest.version)
}
