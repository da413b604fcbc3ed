// Scenes with gaps, outages and lost or late packets.
import ./protocol { Body }
import ./scenes { account_of, after, bodies, by, take_steps }

// Bob has message 1 and the newest page, 4 and 5, and has missed 2 and 3.
fn after_a_week_offline() -> World {
  var world = after([:set_page_size(2), :join("ann"), :join("bob"), by("ann", :post("1"))])
  world.take_step(:set_online("bob", false))
  for id in 2..=5 { world.take_step(by("ann", :post("{id}"))) }
  world.take_step(:set_online("bob", true))
  world
}

test "a phone that was offline has a hole, until its user scrolls" {
  var world = after_a_week_offline()
  expect bodies(world, "bob") == [:posted("1"), none, :posted("4"), :posted("5")]
  expect account_of(world, "bob").unread() == :minimum(3)

  world.take_step(:gesture("bob", :scroll))
  expect bodies(world, "bob") == bodies(world, "ann")
  expect account_of(world, "bob").unread() == :exact(5)
}

test "a scroll or a jump that was made offline is fetched on reconnecting" {
  var world = after_a_week_offline()
  take_steps(edit world, [:set_online("bob", false), :gesture("bob", each(:scroll, :jump(2)))])
  expect bodies(world, "bob")[1] is none

  world.take_step(:set_online("bob", true))
  expect bodies(world, "bob") == bodies(world, "ann")
}

test "a late page shows the amendments that overtook it" {
  var world = after_a_week_offline()

  // The crash stops the phone from asking again, so the late page is the only one.
  take_steps(edit world, [:plan_fault(:delay, "bob", :page), :gesture("bob", :scroll)])
  take_steps(edit world, [:crash_phone("bob"), :restart_phone("bob")])
  take_steps(edit world, [by("ann", :edit(2, "two")), by("ann", :delete(3))])
  expect bodies(world, "bob")[1] is none

  world.take_step(:wait(30))
  expect bodies(world, "bob")
    == [:posted("1"), :edited("two"), :deleted, :posted("4"), :posted("5")]
}

test "a lost acknowledgment and a crash leave one copy" {
  var world = after([:join("ann"), :plan_fault(:lose, "ann", :ack), by("ann", :post("hi"))])
  expect account_of(world, "ann").outbox.size() == 1 and bodies(world, "ann").is_empty()

  if each(true, false) {
    take_steps(edit world, [:crash_phone("ann"), :restart_phone("ann")])
  }

  world.take_step(:wait(10))
  expect account_of(world, "ann").outbox.is_empty() and bodies(world, "ann") == [:posted("hi")]
  expect world.server.conversation.messages.size == 1
}

// The audit believes the simulator about what arrived, so these make sure that outages are real.
test "nothing reaches a server that's down" {
  var world = after_a_week_offline()
  world.take_step(:crash_server)
  expect world.take_traced_step(by("ann", :post("6"))).is_empty()
  expect world.server.conversation.messages.size == 5
}

test "nothing reaches a phone that's down or offline" {
  var world = after_a_week_offline()
  take_steps(edit world, [
    each(:crash_phone("bob"), :set_online("bob", false)),
    by("ann", :delete(1)),
  ])
  world.take_step(:wait(30))
  expect bodies(world, "bob")[0] == :posted("1")
}

test "a phone that crashes forgets its scroll" {
  var world = after_a_week_offline()
  take_steps(edit world, [:plan_fault(:lose, "bob", :page), :gesture("bob", :scroll)])
  take_steps(edit world, [:crash_phone("bob"), :restart_phone("bob"), :wait(30)])
  expect bodies(world, "bob")[1] is none
}

test "a server that crashes forgets whom to push to" {
  var world = after_a_week_offline()
  take_steps(edit world, [:crash_server, :restart_server])
  expect world.take_traced_step(by("ann", :delete(1))).map(packet => packet.kind()) == [:send, :ack]
}

test "a heartbeat finds a deletion whose push was lost" {
  var world = after_a_week_offline()
  take_steps(edit world, [:plan_fault(:lose, "bob", :push), by("ann", :delete(1))])
  expect bodies(world, "bob")[0] == :posted("1")
  world.take_step(:wait(20))
  expect bodies(world, "bob")[0] == :deleted
}

test "a lost sync is tried again, even if an old answer turns up meanwhile" {
  var world = after_a_week_offline()
  take_steps(edit world, [:set_online("bob", false), :plan_fault(:repeat, "bob", :news)])
  take_steps(edit world, [
    :set_online("bob", true),
    :set_online("bob", false),
    by("ann", :delete(1)),
  ])

  // The second copy of that answer arrives a tick after the next sync is lost.
  take_steps(edit world, [:wait(26), :plan_fault(:lose, "bob", :sync), :set_online("bob", true)])
  world.take_step(:wait(5))
  expect bodies(world, "bob")[0] == :deleted
}

test "outboxes longer than a batch drain side by side, each in order" {
  var world = after([:join("ann"), :join("bob"), :crash_server])
  for n in 1..=120 {
    for device in ["ann", "bob"] { world.take_step(by(device, :post("{n}"))) }
  }

  world.take_step(:heal)
  for device in ["ann", "bob"] {
    sent = world.server.conversation.messages.filter(message => message.origin.device == device)
    expect sent.map(message => message.revision.body)
      == List.filled_by(120, n => Body.posted("{n + 1}"))
  }
}

test "an amendment stays pending when an earlier send's answer doesn't show how it came out" {
  act: Act = each(:delete(1), :edit(1, "better"))
  var world = after([:join("ann"), by("ann", :post("secret")), :plan_fault(:delay, "ann", :send)])
  take_steps(edit world, [by("ann", :post("hi")), :wait(26), :plan_fault(:lose, "ann", :ack)])
  take_steps(edit world, [
    by("ann", act),
    :wait(3),
    each(:set_online("ann", false), :crash_phone("ann")),
  ])
  expect bodies(world, "ann")[0] == :posted("secret")
  expect account_of(world, "ann").outbox.actions().map(action => action.act) == [act]
}
