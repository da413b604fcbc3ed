import ./protocol { Act }

fn Conversation.act(edit self, device: Str, serial: Int, act: Act, seen: Int = 0) {
  @apply(device, Action { serial, act, seen })
}

fn Conversation.bodies(self) -> List<Body> { @messages.map(message => message.revision.body) }

test "a repeat is posted once, but the same words can be said twice" {
  var conversation = Conversation.new()
  for serial in [1, 1, 2, 1] { conversation.act("ann", serial, :post("yes")) }
  conversation.act("bob", 1, :post("yes"))
  expect conversation.head() == Head { version: 3, newest: 3 }
  expect conversation.subject("ann", Action { serial: 2, act: :post("yes") })?.id == 2
}

test "an action can't overtake an earlier one, or be undone by it" {
  var conversation = Conversation.new()
  conversation.act("ann", 1, :post("first"))
  conversation.act("ann", 3, :edit(1, "third"))
  expect conversation.bodies() == [:posted("first")]

  conversation.act("ann", 2, :edit(1, "second"))
  conversation.act("ann", 3, :edit(1, "third"))
  conversation.act("ann", 2, :edit(1, "second"))
  expect conversation.bodies() == [:edited("third")]
}

test "the server passes over serials that were taken back, and no others" {
  var conversation = Conversation.new()
  conversation.act("ann", 1, :post("first"))
  last = Action { serial: 5, act: :post("last"), skipped_serials: 2 }
  conversation.apply("ann", last)
  expect conversation.bodies() == [:posted("first")]

  conversation.act("ann", 2, :edit(1, "second"))
  for _ in 0..2 { conversation.apply("ann", last) }
  expect conversation.bodies() == [:edited("second"), :posted("last")]
  expect conversation.head().version == 3
}

test "an amendment that isn't allowed does nothing, and doesn't hold up the next" {
  var conversation = Conversation.new()
  conversation.act("ann", 1, :post("mine"))
  conversation.act("bob", 1, each(:delete(1), :edit(1, "ours"), :delete(9)))
  conversation.act("bob", 2, :post("oops"))
  conversation.act("bob", 3, :delete(2))
  conversation.act("bob", 4, :edit(2, "back"))
  expect conversation.bodies() == [:posted("mine"), :deleted]
}

test "an edit or a deletion lands on the message that it names, among others just like it" {
  var conversation = Conversation.new()
  for serial in 1..=4 { conversation.act("ann", serial, :post("ok")) }
  conversation.act("ann", 5, :edit(2, "ok"))
  conversation.act("ann", 6, :delete(3))
  expect conversation.bodies() == [:posted("ok"), :edited("ok"), :deleted, :posted("ok")]
}

test "the amendments since a version have only each message's last" {
  var conversation = Conversation.new()
  conversation.act("ann", 1, :post("one"))
  conversation.act("ann", 2, :edit(1, "secret"))
  conversation.act("ann", 3, :delete(1))
  conversation.act("ann", 4, :post("two"))
  expect conversation.amendments_since(0)
    == [Amendment { id: 1, revision: Revision { version: 3, body: :deleted } }]
  expect conversation.amendments_since(3).is_empty()
}

// Version 1 is the post, and version 2 is the edit.
fn edited_by_ann() -> Conversation {
  var conversation = Conversation.new()
  conversation.act("ann", 1, :post("six"))
  conversation.act("ann", 2, :edit(1, "seven"), seen: 1)
  conversation
}

test "an edit is turned down if its device hadn't heard of another's, and holds nothing up" {
  var conversation = edited_by_ann()
  conversation.act("ann/laptop", 1, :edit(1, each("seven", "eight")), seen: 1)
  conversation.act("ann/laptop", 2, :post("wine"))
  expect conversation.bodies() == [:edited("seven"), :posted("wine")]
  expect conversation.head().version == 3
}

test "a device may edit what it has heard of, and over its own edits" {
  var conversation = edited_by_ann()
  conversation.act("ann/laptop", 1, :edit(1, "eight"), seen: 2)
  conversation.act("ann/laptop", 2, :edit(1, "nine"), seen: 2)
  conversation.act("ann", 3, :edit(1, "ten"), seen: each(1, 2, 3))
  expect conversation.bodies() == [:edited("nine")]
}

test "an edit's verdict has its own version, or that of the amendment that it lost to" {
  var conversation = edited_by_ann()
  conversation.act("ann/laptop", 1, :edit(1, "eight"), seen: 1)
  conversation.act("ann/laptop", 2, :edit(1, "nine"), seen: 2)
  conversation.act("ann", 3, :delete(1))
  conversation.act("ann/laptop", 3, :edit(1, "ten"), seen: 3)
  verdicts: List<Verdict> = [
    Verdict { serial: 1, version: 2, is_turned_down: true },
    Verdict { serial: 2, version: 3, is_turned_down: false },
    Verdict { serial: 3, version: 4, is_turned_down: false },
  ]

  first = each(1..=4)
  expect conversation.verdicts_from("ann/laptop", first) == verdicts[first - 1..]
}

test "a deletion is never turned down" {
  var conversation = edited_by_ann()
  conversation.act("ann/laptop", 1, :delete(1), seen: 1)
  expect conversation.bodies() == [:deleted]
}
