// The rules in NOTES.md that compare a phone with the server. Each holds for every World, and so
// after any steps, whichever packets were lost, repeated or delayed, and whatever crashed.
part of world

// Rule 1: messages that are side by side on a phone are side by side on the server.
pub proof fn neighbors_are_real(world: World, name: Text) {
  require world.devices.has(name)

  spec rows = timeline.rows(world.devices[name].phone.account.history)
  spec real = world.server.conversation.messages
  claim every i in 1..rows.size {
    if rows[i - 1] is :message(above) and rows[i] is :message(below) {
      real.get(above.id - 1)?.origin == above.origin and real.get(above.id)?.origin == below.origin
    }
  }

  holds_real_messages(world, name)
}

// Rule 2: a message says what it really said at some version, and no earlier than the phone's "as
// of".
pub proof fn nothing_is_stale(world: World, name: Text, id: Id) {
  require world.devices.has(name)

  spec history = world.devices[name].phone.account.history
  claim if history.messages.get(id) is some(held) {
    world.server.conversation.past.at.get(max(held.revision.version, history.synced.version))
        is some(real)
      and real.get(id - 1) == held
  }

  agrees_with_past(history, world.server.conversation.past)
}

// Rule 3: unless it's taken back, a phone's message is either pending or has a row, and never two.
pub proof fn a_post_appears_once(world: World, name: Text, serial: Serial) {
  require world.devices.has(name)

  spec account = world.devices[name].phone.account

  require account.acts.get(serial - 1) is some(:post(_))
  require not account.outbox.taken_back.has(serial)

  spec rows = timeline.rows(account.history)
  claim (any action in account.outbox.actions() { action.serial == serial })
    != any row in rows { is_copy(row, name, serial) }
  claim every i in 0..rows.size {
    every j in i + 1..rows.size {
      not (is_copy(rows[i], name, serial) and is_copy(rows[j], name, serial))
    }
  }

  holds_real_messages(world, name)
}

// Rule 3, on every other phone: no message has two rows, whichever device sent it.
pub proof fn no_post_appears_twice(world: World, name: Text) {
  require world.devices.has(name)

  spec rows = timeline.rows(world.devices[name].phone.account.history)
  claim every i in 0..rows.size {
    every j in i + 1..rows.size {
      if rows[i] is :message(above) and rows[j] is :message(below) { above.origin != below.origin }
    }
  }

  holds_real_messages(world, name)
}

pub spec fn is_copy(row: timeline.Row, name: Str, serial: Int) -> Bool {
  row is :message(message) and message.origin.device == name and message.origin.serial == serial
}

// Rule 4: a count is true of the server's messages at the version that's printed beside it.
pub proof fn unread_counts_are_right(world: World, name: Text) {
  require world.devices.has(name)

  spec account = world.devices[name].phone.account
  spec real = world.server.conversation.past.at[account.history.synced.version]
  claim match account.unread() {
    :exact(count) => count == true_count(real, user_of(name), account.last_read)
    :minimum(count) => count <= true_count(real, user_of(name), account.last_read)
  }

  agrees_with_past(account.history, world.server.conversation.past)
}

// Rule 9: a message that was taken back isn't pending, on the server, or in a row on any phone.
pub proof fn nobody_sees_what_was_taken_back(
  world: World,
  name: Text,
  serial: Serial,
  viewer: Text,
) {
  require world.devices.has(name), world.devices.has(viewer)

  spec outbox = world.devices[name].phone.account.outbox

  require outbox.taken_back.has(serial)

  claim every action in outbox.actions() { action.serial != serial }
  claim every message in world.server.conversation.messages {
    message.origin.device != name or message.origin.serial != serial
  }

  claim every row in timeline.rows(world.devices[viewer].phone.account.history) {
    not is_copy(row, name, serial)
  }

  holds_real_messages(world, viewer)
}

proof fn holds_real_messages(world: World, name: Text) {
  require world.devices.has(name)
  claim every id, origin in world.devices[name].phone.account.history.messages.origins {
    world.server.conversation.messages.get(id - 1)?.origin == origin
  }

  spec history = world.devices[name].phone.account.history
  prove history.messages.are_real(world.server.conversation.past, history.latest.version)
}
