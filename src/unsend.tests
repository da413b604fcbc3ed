// Messages are taken back before they leave their phone.
import random
import ./audit { Audit }
import ./moves { Move, Seat, Word, draw, opening, should_toggle_server }
import ./player
import ./scenes { account_of, after, bodies, by, take_steps }
import ./script { Command }
import ./world { Refused, Step, World }

const unsend_by_ann: Step = :gesture("ann", :unsend)

test "a message that has left the phone can't be taken back, whatever became of it" {
  trouble: Step = each(
    :plan_fault(:lose, "ann", :ack),
    :plan_fault(:lose, "ann", :send),
    :plan_fault(:delay, "ann", :send),
    :crash_server,
  )

  var world = after([:join("ann"), trouble, by("ann", :post("hi"))])
  if each(true, false) { world.take_step(:set_online("ann", false)) }
  if each(true, false) {
    take_steps(edit world, [:set_online("ann", false), :crash_phone("ann"), :restart_phone("ann")])
  }

  expect account_of(world, "ann").outbox.size() == 1
  expect world.take_step(unsend_by_ann) fails Refused { .. }
  world.take_step(:heal)
  expect bodies(world, "ann") == [:posted("hi")]
}

test "a connected phone can take back the messages that wait behind a full batch" {
  var audit = Audit.after([:join("ann"), :join("bob"), :crash_server])
  for n in 1..=53 { expect audit.take_step(by("ann", :post("{n}"))) }
  for _ in 0..3 { expect audit.take_step(unsend_by_ann) }
  expect not audit.take_step(unsend_by_ann)
  expect audit.take_step(by("ann", :post("last")))
  audit.finish()
  expect bodies(audit.world, "bob")[49..] == [:posted("50"), :posted("last")]
}

test "messages that were taken back use no room in a batch, and an unsend takes one tick" {
  var world = after([:join("ann"), by("ann", :post("hi")), :set_online("ann", false)])
  for _ in 0..120 { world.take_step(by("ann", :post("oops"))) }
  world.take_step(by("ann", :delete(1)))
  start = world.now
  for _ in 0..120 { world.take_step(unsend_by_ann) }
  expect world.now == start + 120

  world.take_step(:set_online("ann", true))
  expect bodies(world, "ann") == [:deleted] and account_of(world, "ann").outbox.is_empty()
}

table Choice     | weight: Size {
  post           | 5
  unsend         | 5
  edit           | 3
  delete         | 1
  toggle_online  | 3
  mark_read      | 1
  toggle_server  | 1
  toggle_running | 1
}

fn next_move(edit rng: random.Rng, world: World, devices: [Text]) -> Move {
  seat = Seat.all[rng.below(Seat.all.size)]
  node = world.nodes[devices[Int(seat)]]
  match draw(edit rng, Choice.all, choice => choice.weight) {
    _ if not node.is_running => :toggle_running(seat)
    :post => :post(seat, Word.all[rng.below(Word.all.size)])
    :unsend => :unsend(seat)
    :edit => :edit(seat, rng.between(1, 3), :fresh)
    :delete => :delete(seat, rng.between(2, 6))
    :toggle_online if node.is_online or rng.chance(0.6) => :toggle_online(seat)
    :mark_read => :mark_read(seat)
    :toggle_server if should_toggle_server(edit rng, world) => :toggle_server
    :toggle_running | :toggle_online | :toggle_server => :toggle_running(seat)
  }
}

// The same run, with a wait in place of each unsend and of the post that it took back.
fn without_unsends(steps: [Step]) -> List<Step> {
  var kept = List<Step>()
  for step in steps {
    if step is :gesture(device, :unsend) {
      at = kept.find_last_where(done => done is :gesture(other, :act(:post(_))) and other == device)
      kept[at else panic("no post")] = :wait(1)
      kept.push(:wait(1))
    } else {
      kept.push(step)
    }
  }

  kept
}

// Compares every screen and the packet totals, as the worlds are now and once they've healed.
fn expect_same_screens(take real: World, take plain: World) {
  everything = Command.show(real.nodes.keys() + ["server", "network"])
  expect player.play(edit real, everything) == player.play(edit plain, everything)

  real.take_step(:heal)
  plain.take_step(:heal)
  expect player.play(edit real, everything) == player.play(edit plain, everything)
}

// Generated moves seldom have anything to take back. Here three devices are often offline.
test "the rules hold while messages are taken back, and it ends as if they'd never been written" {
  set_time_limit(120s)
  seed = each(0..20)
  devices: List<Text> = ["ann", "ann/laptop", "bob"]
  var steps = opening(devices, post_count: 1, seed, fault_chance: 15 * (seed % 4))
  var audit = Audit.after(steps), rng = random.new(seed)
  for index in 0..200 {
    step = next_move(edit rng, audit.world, devices).step(audit.world, devices, index)
    if audit.take_step(step) { steps.push(step) }
  }

  expect steps.any(step => step is :gesture(_, :unsend))
  expect_same_screens(audit.world, after(without_unsends(steps)))
  audit.finish()
}
