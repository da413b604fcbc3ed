// Messages are taken back before they leave their phone.
import random
import ./audit { Audit }
import ./moves { Move, Seat, Word }
import ./network { Fault }
import ./player
import ./scenes { account_of, after, bodies, by, take_steps }
import ./script { Command }
import ./world { Refused, Step }

const unsend_by_ann: Step = :gesture("ann", :unsend)

test "a message that has left the phone can't be taken back, whatever became of it" {
  trouble: Step = each(
    :plan_fault(:lose, "ann", :ack),
    :plan_fault(:lose, "ann", :send),
    :plan_fault(:delay, "ann", :send),
    :crash_server,
  )

  var world = after([:join("ann"), trouble, by("ann", :post("hi"))])
  if each(true, false) { world.take_step(:set_online("ann", false)) }
  if each(true, false) {
    take_steps(edit world, [:set_online("ann", false), :crash_phone("ann"), :restart_phone("ann")])
  }

  expect account_of(world, "ann").outbox.size() == 1
  expect world.take_step(unsend_by_ann) fails Refused { .. }
  world.take_step(:heal)
  expect bodies(world, "ann") == [:posted("hi")]
}

test "a connected phone can take back the messages that wait behind a full batch" {
  var audit = Audit.new()
  for step in [Step.join("ann"), :join("bob"), :crash_server] { expect audit.take_step(step) }
  for n in 1..=53 { expect audit.take_step(by("ann", :post("{n}"))) }
  for _ in 0..3 { expect audit.take_step(unsend_by_ann) }
  expect not audit.take_step(unsend_by_ann)
  expect audit.take_step(by("ann", :post("last")))
  audit.finish()
  expect bodies(audit.world, "bob")[49..] == [:posted("50"), :posted("last")]
}

test "messages that were taken back use no room in a batch, and an unsend takes one tick" {
  var world = after([:join("ann"), by("ann", :post("hi")), :set_online("ann", false)])
  for _ in 0..120 { world.take_step(by("ann", :post("oops"))) }
  world.take_step(by("ann", :delete(1)))
  start = world.now
  for _ in 0..120 { world.take_step(unsend_by_ann) }
  expect world.now == start + 120

  world.take_step(:set_online("ann", true))
  expect bodies(world, "ann") == [:deleted] and account_of(world, "ann").outbox.is_empty()
}

// Generated moves seldom have anything to take back. Here three devices are often offline.
test "the rules hold while messages are taken back, and it ends as if they'd never been written" {
  set_time_limit(120s)
  seed = each(0..20)
  devices: List<Text> = ["ann", "ann/laptop", "bob"]
  var steps = devices.map(device => Step.join(device)) + [by("ann", :post("ok")), :set_seed(seed)]
  for fault in Fault.all { steps.push(:set_chance(fault, 15 * (seed % 4))) }
  var audit = Audit.new(), rng = random.new(seed), times_taken_back = 0
  for step in steps { expect audit.take_step(step) }

  // `steps` becomes the same run, with a wait for each unsend and for the post that it took back.
  for index in 0..200 {
    seat = Seat.all[rng.below(3)]
    device = devices[Int(seat)]
    node = audit.world.nodes[device]
    move: Move = match rng.below(20) {
      _ if not node.is_running => :toggle_running(seat)
      0..=4 => :post(seat, Word.all[rng.below(3)])
      5..=9 => :unsend(seat)
      10..=12 => :edit(seat, rng.between(1, 3), :fresh)
      13 => :delete(seat, rng.between(2, 6))
      14..=16 if node.is_online or rng.chance(0.6) => :toggle_online(seat)
      17 => :mark_read(seat)
      18 if not audit.world.is_server_running or rng.chance(0.2) => :toggle_server
      else => :toggle_running(seat)
    }

    step = move.step(audit.world, devices, index)
    if not audit.take_step(step) { continue }
    if move is :unsend(_) {
      at = steps.find_last_where(
        done => done is :gesture(sender, :act(:post(_))) and sender == device
      )
      steps[at else panic("no post")] = :wait(1)
      times_taken_back += 1
    }

    steps.push(if move is :unsend(_) { :wait(1) } else { step })
  }

  expect times_taken_back > 0
  var plain = after(steps), real = copy audit.world
  everything = Command.show(devices + ["server", "network"])
  for step in [Step.wait(0), :heal] {
    plain.take_step(step)
    real.take_step(step)
    expect player.play(edit real, everything) == player.play(edit plain, everything)
  }

  audit.finish()
}
