// Two of Ann's devices edit the same message, and the server turns one edit down.
import random
import ./audit { Audit }
import ./moves { Move, Seat, draw, opening, should_toggle_server }
import ./scenes { account_of, after, by, take_steps }
import ./world { World }

// Ann's laptop is offline, and hasn't heard that her phone has edited message 1.
fn before_a_clash() -> World {
  var world = after([:join("ann"), :join("ann/laptop"), by("ann", :post("six"))])
  take_steps(edit world, [:set_online("ann/laptop", false), by("ann", :edit(1, "seven"))])
  world
}

test "a turned-down edit is kept when it's confirmed by the answer to an earlier send" {
  var world = before_a_clash()
  take_steps(edit world, [
    :plan_fault(:lose, "ann/laptop", :news),
    :plan_fault(:delay, "ann/laptop", :send),
  ])
  take_steps(edit world, [by("ann/laptop", :post("hi")), :set_online("ann/laptop", true)])
  take_steps(edit world, [
    :plan_fault(:lose, "ann/laptop", :ack),
    by("ann/laptop", :edit(1, "eight")),
  ])

  // Every retry is lost, so the only answer is to the late send, which has just the post.
  for _ in 0..10 { world.take_step(:plan_fault(:lose, "ann/laptop", :send)) }
  world.take_step(:wait(28))
  expect account_of(world, "ann/laptop").outbox.size() == 1
  world.take_step(:wait(1))
  expect account_of(world, "ann/laptop").outbox.is_empty()
  expect account_of(world, "ann/laptop").turned_down_edits() == [(1, "eight")]
}

test "a turned-down edit outlasts a server's crash, and a read while it's pending" {
  var world = before_a_clash()
  take_steps(edit world, [
    by("ann/laptop", :edit(1, "eight")),
    :plan_fault(:lose, "ann/laptop", :ack),
  ])
  take_steps(edit world, [:set_online("ann/laptop", true), :crash_server])
  take_steps(edit world, [:gesture("ann/laptop", :mark_read), :heal])
  expect account_of(world, "ann/laptop").turned_down_edits() == [(1, "eight")]
}

test "a late acknowledgment shows no turned-down edit of a message that I've seen deleted" {
  var world = before_a_clash()
  take_steps(edit world, [
    by("ann/laptop", :edit(1, "eight")),
    :plan_fault(:delay, "ann/laptop", :ack),
  ])
  take_steps(edit world, [:set_online("ann/laptop", true), by("ann", :delete(1)), :heal])
  expect account_of(world, "ann/laptop").turned_down_edits().is_empty()
}

table Choice     | weight: Size {
  edit           | 8
  delete         | 1
  post           | 1
  mark_read      | 1
  toggle_online  | 1
  toggle_running | 1
  toggle_server  | 1
  pause          | 6
}

fn next_move(edit rng: random.Rng, world: World, may_delete: Bool) -> Move {
  seat = Seat.all[rng.below(Seat.all.size)]
  id = rng.between(1, 2)
  match draw(edit rng, Choice.all, choice => choice.weight) {
    :edit => :edit(seat, id, :fresh)
    :delete if may_delete => :delete(seat, id)
    :post => :post(seat, :yes)
    :mark_read => :mark_read(seat)
    :toggle_online => :toggle_online(seat)
    :toggle_running => :toggle_running(seat)
    :toggle_server if should_toggle_server(edit rng, world) => :toggle_server
    :pause | :delete | :toggle_server => :pause(1)
  }
}

// Generated moves and mixes seldom make edits meet. Here three devices fight over two messages.
test "the rules hold while edits keep clashing on a bad network" {
  set_time_limit(120s)
  seed = each(0..20)
  devices: List<Text> = ["ann", "ann/laptop", "ann/tablet"]
  var audit = Audit.after(opening(devices, post_count: 2, seed, fault_chance: 15 * (1 + seed % 3)))
  var rng = random.new(seed), times_shown = 0
  for index in 0..200 {
    // A deletion ends the fight over its message, so those only come near the end.
    move = next_move(edit rng, audit.world, may_delete: index > 150)
    _ = audit.take_step(move.step(audit.world, devices, index))
    times_shown += devices.count(
      device => not account_of(audit.world, device).turned_down_edits().is_empty()
    )
  }

  expect times_shown > 0
  audit.finish()
}
