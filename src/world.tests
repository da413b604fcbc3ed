import random
import ./audit { Audit }
import ./player
import ./protocol { Body }
import ./scenes { account_of, after, bodies, by, take_steps }
import ./script { Command }

// Bob has message 1 and the newest page, 4 and 5, and has missed 2 and 3.
fn after_a_week_offline() -> World {
  var world = after([:set_page_size(2), :join("ann"), :join("bob"), by("ann", :post("1"))])
  world.take_step(:set_online("bob", false))
  for id in 2..=5 { world.take_step(by("ann", :post("{id}"))) }
  world.take_step(:set_online("bob", true))
  world
}

test "a phone that was offline has a hole, until its user scrolls" {
  var world = after_a_week_offline()
  expect bodies(world, "bob") == [:posted("1"), none, :posted("4"), :posted("5")]
  expect account_of(world, "bob").unread() == :minimum(3)

  world.take_step(:gesture("bob", :scroll))
  expect bodies(world, "bob") == bodies(world, "ann")
  expect account_of(world, "bob").unread() == :exact(5)
}

test "a scroll or a jump that was made offline is fetched on reconnecting" {
  var world = after_a_week_offline()
  take_steps(edit world, [:set_online("bob", false), :gesture("bob", each(:scroll, :jump(2)))])
  expect bodies(world, "bob")[1] is none

  world.take_step(:set_online("bob", true))
  expect bodies(world, "bob") == bodies(world, "ann")
}

test "a late page shows the amendments that overtook it" {
  var world = after_a_week_offline()

  // The crash stops the phone from asking again, so the late page is the only one.
  take_steps(edit world, [:plan_fault(:delay, "bob", :page), :gesture("bob", :scroll)])
  take_steps(edit world, [:crash_phone("bob"), :restart_phone("bob")])
  take_steps(edit world, [by("ann", :edit(2, "two")), by("ann", :delete(3))])
  expect bodies(world, "bob")[1] is none

  world.take_step(:wait(30))
  expect bodies(world, "bob")
    == [:posted("1"), :edited("two"), :deleted, :posted("4"), :posted("5")]
}

test "a lost acknowledgment and a crash leave one copy" {
  var world = after([:join("ann"), :plan_fault(:lose, "ann", :ack), by("ann", :post("hi"))])
  expect account_of(world, "ann").outbox.size() == 1 and bodies(world, "ann").is_empty()

  if each(true, false) {
    take_steps(edit world, [:crash_phone("ann"), :restart_phone("ann")])
  }

  world.take_step(:wait(10))
  expect account_of(world, "ann").outbox.is_empty() and bodies(world, "ann") == [:posted("hi")]
  expect world.server.conversation.messages.size == 1
}

// The audit believes the simulator about what arrived, so these make sure that outages are real.
test "nothing reaches a server that's down" {
  var world = after_a_week_offline()
  world.take_step(:crash_server)
  expect world.take_traced_step(by("ann", :post("6"))).is_empty()
  expect world.server.conversation.messages.size == 5
}

test "nothing reaches a phone that's down or offline" {
  var world = after_a_week_offline()
  take_steps(edit world, [
    each(:crash_phone("bob"), :set_online("bob", false)),
    by("ann", :delete(1)),
  ])
  world.take_step(:wait(30))
  expect bodies(world, "bob")[0] == :posted("1")
}

test "a phone that crashes forgets its scroll" {
  var world = after_a_week_offline()
  take_steps(edit world, [:plan_fault(:lose, "bob", :page), :gesture("bob", :scroll)])
  take_steps(edit world, [:crash_phone("bob"), :restart_phone("bob"), :wait(30)])
  expect bodies(world, "bob")[1] is none
}

test "a server that crashes forgets whom to push to" {
  var world = after_a_week_offline()
  take_steps(edit world, [:crash_server, :restart_server])
  expect world.take_traced_step(by("ann", :delete(1))).map(packet => packet.kind()) == [:send, :ack]
}

test "a heartbeat finds a deletion whose push was lost" {
  var world = after_a_week_offline()
  take_steps(edit world, [:plan_fault(:lose, "bob", :push), by("ann", :delete(1))])
  expect bodies(world, "bob")[0] == :posted("1")
  world.take_step(:wait(20))
  expect bodies(world, "bob")[0] == :deleted
}

test "a lost sync is tried again, even if an old answer turns up meanwhile" {
  var world = after_a_week_offline()
  take_steps(edit world, [:set_online("bob", false), :plan_fault(:repeat, "bob", :news)])
  take_steps(edit world, [
    :set_online("bob", true),
    :set_online("bob", false),
    by("ann", :delete(1)),
  ])

  // The second copy of that answer arrives a tick after the next sync is lost.
  take_steps(edit world, [:wait(26), :plan_fault(:lose, "bob", :sync), :set_online("bob", true)])
  world.take_step(:wait(5))
  expect bodies(world, "bob")[0] == :deleted
}

test "outboxes longer than a batch drain side by side, each in order" {
  var world = after([:join("ann"), :join("bob"), :crash_server])
  for n in 1..=120 {
    for device in ["ann", "bob"] { world.take_step(by(device, :post("{n}"))) }
  }

  world.take_step(:heal)
  for device in ["ann", "bob"] {
    sent = world.server.conversation.messages.filter(message => message.origin.device == device)
    expect sent.map(message => message.revision.body)
      == List.filled_by(120, n => Body.posted("{n + 1}"))
  }
}

test "an amendment stays pending when an earlier send's answer doesn't show how it came out" {
  act: Act = each(:delete(1), :edit(1, "better"))
  var world = after([:join("ann"), by("ann", :post("secret")), :plan_fault(:delay, "ann", :send)])
  take_steps(edit world, [by("ann", :post("hi")), :wait(26), :plan_fault(:lose, "ann", :ack)])
  take_steps(edit world, [
    by("ann", act),
    :wait(3),
    each(:set_online("ann", false), :crash_phone("ann")),
  ])
  expect bodies(world, "ann")[0] == :posted("secret")
  expect account_of(world, "ann").outbox.actions().map(action => action.act) == [act]
}

// Ann's laptop is offline, and hasn't heard that her phone has edited message 1.
fn before_a_clash() -> World {
  var world = after([:join("ann"), :join("ann/laptop"), by("ann", :post("six"))])
  take_steps(edit world, [:set_online("ann/laptop", false), by("ann", :edit(1, "seven"))])
  world
}

test "an edit's words are kept when it's confirmed by the answer to an earlier send" {
  var world = before_a_clash()
  take_steps(edit world, [
    :plan_fault(:lose, "ann/laptop", :news),
    :plan_fault(:delay, "ann/laptop", :send),
  ])
  take_steps(edit world, [by("ann/laptop", :post("hi")), :set_online("ann/laptop", true)])
  take_steps(edit world, [
    :plan_fault(:lose, "ann/laptop", :ack),
    by("ann/laptop", :edit(1, "eight")),
  ])

  // Every retry is lost, so the only answer is to the late send, which has just the post.
  for _ in 0..10 { world.take_step(:plan_fault(:lose, "ann/laptop", :send)) }
  world.take_step(:wait(28))
  expect account_of(world, "ann/laptop").outbox.size() == 1
  world.take_step(:wait(1))
  expect account_of(world, "ann/laptop").outbox.is_empty()
  expect account_of(world, "ann/laptop").turned_down_edits() == [(1, "eight")]
}

test "turned-down words outlast a server's crash, and a read while the edit is pending" {
  var world = before_a_clash()
  take_steps(edit world, [
    by("ann/laptop", :edit(1, "eight")),
    :plan_fault(:lose, "ann/laptop", :ack),
  ])
  take_steps(edit world, [:set_online("ann/laptop", true), :crash_server])
  take_steps(edit world, [:gesture("ann/laptop", :mark_read), :heal])
  expect account_of(world, "ann/laptop").turned_down_edits() == [(1, "eight")]
}

test "a late acknowledgment shows no words of a message that I've seen deleted" {
  var world = before_a_clash()
  take_steps(edit world, [
    by("ann/laptop", :edit(1, "eight")),
    :plan_fault(:delay, "ann/laptop", :ack),
  ])
  take_steps(edit world, [:set_online("ann/laptop", true), by("ann", :delete(1)), :heal])
  expect account_of(world, "ann/laptop").turned_down_edits().is_empty()
}

const unsend_by_ann: Step = :gesture("ann", :unsend)

test "a message that has left the phone can't be taken back, whatever became of it" {
  trouble: Step = each(
    :plan_fault(:lose, "ann", :ack),
    :plan_fault(:lose, "ann", :send),
    :plan_fault(:delay, "ann", :send),
    :crash_server,
  )

  var world = after([:join("ann"), trouble, by("ann", :post("hi"))])
  if each(true, false) { world.take_step(:set_online("ann", false)) }
  if each(true, false) {
    take_steps(edit world, [:set_online("ann", false), :crash_phone("ann"), :restart_phone("ann")])
  }

  expect account_of(world, "ann").outbox.size() == 1
  expect world.take_step(unsend_by_ann) fails Refused { .. }
  world.take_step(:heal)
  expect bodies(world, "ann") == [:posted("hi")]
}

test "a connected phone can take back the messages that wait behind a full batch" {
  var audit = Audit.new()
  for step in [Step.join("ann"), :join("bob"), :crash_server] { expect audit.take_step(step) }
  for n in 1..=53 { expect audit.take_step(by("ann", :post("{n}"))) }
  for _ in 0..3 { expect audit.take_step(unsend_by_ann) }
  expect not audit.take_step(unsend_by_ann)
  expect audit.take_step(by("ann", :post("last")))
  audit.finish()
  expect bodies(audit.world, "bob")[49..] == [:posted("50"), :posted("last")]
}

test "messages that were taken back use no room in a batch, and an unsend takes one tick" {
  var world = after([:join("ann"), by("ann", :post("hi")), :set_online("ann", false)])
  for _ in 0..120 { world.take_step(by("ann", :post("oops"))) }
  world.take_step(by("ann", :delete(1)))
  start = world.now
  for _ in 0..120 { world.take_step(unsend_by_ann) }
  expect world.now == start + 120

  world.take_step(:set_online("ann", true))
  expect bodies(world, "ann") == [:deleted] and account_of(world, "ann").outbox.is_empty()
}

// With so few devices, messages and words, generated moves often meet, and often say the same
// thing.
type Seat = first | second | third
type Word = yes | no | fresh
type SmallId = Int where 1 <= it <= 6
type Pause = Int where 1 <= it <= 35
type SmallPage = Int where 1 <= it <= 3

type Move =
  | post(Seat, Word)
  | edit(Seat, SmallId, Word)
  | delete(Seat, SmallId)
  | unsend(Seat)
  | scroll(Seat)
  | jump(Seat, SmallId)
  | mark_read(Seat)
  | toggle_online(Seat)
  | toggle_running(Seat)
  | toggle_server
  | fault(Fault, Seat, Kind)
  | chance(Fault, Percent)
  | pause(Pause)

fn Word.text(self, index: Int) -> Text {
  if self is :fresh { "text {index}" } else { @name }
}

fn Move.step(self, world: World, devices: [Text], index: Int) -> Step {
  match self {
    :post(seat, word) => by(devices[Int(seat)], :post(word.text(index)))
    :edit(seat, id, word) => by(devices[Int(seat)], :edit(id, word.text(index)))
    :delete(seat, id) => by(devices[Int(seat)], :delete(id))
    :unsend(seat) => :gesture(devices[Int(seat)], :unsend)
    :scroll(seat) => :gesture(devices[Int(seat)], :scroll)
    :jump(seat, id) => :gesture(devices[Int(seat)], :jump(id))
    :mark_read(seat) => :gesture(devices[Int(seat)], :mark_read)
    :toggle_online(seat) =>
      :set_online(devices[Int(seat)], not world.nodes[devices[Int(seat)]].is_online)
    :toggle_running(seat) => if world.nodes[devices[Int(seat)]].is_running {
      :crash_phone(devices[Int(seat)])
    } else {
      :restart_phone(devices[Int(seat)])
    }
    :toggle_server => if world.is_server_running { :crash_server } else { :restart_server }
    :fault(fault, seat, kind) => :plan_fault(fault, devices[Int(seat)], kind)
    :chance(fault, percent) => :set_chance(fault, percent)
    :pause(_) => :wait(1)
  }
}

fn audit_moves(devices: [Text], moves: [Move], page_size: SmallPage) {
  var audit = Audit.new()

  // The third joins last, and so starts with a gap.
  var opening: List<Step> = [:set_page_size(page_size), :join(devices[0]), :join(devices[1])]
  for n in 1..=4 { opening.push(by(devices[n % 2], :post("opening {n}"))) }

  opening.push(:join(devices[2]))
  for step in opening { expect audit.take_step(step) }

  for index, move in moves {
    times = if move is :pause(ticks) { ticks } else { 1 }
    for _ in 0..times { _ = audit.take_step(move.step(audit.world, devices, index)) }
  }

  audit.finish()
}

test "the rules hold after each step, whatever happens" (moves: List<Move>, page_size: SmallPage) {
  set_time_limit(120s)
  audit_moves(["ann", "bob", "cy"], moves, page_size)
}

test "the rules hold when one person has several devices" (
  moves: List<Move>,
  page_size: SmallPage,
  is_alone: Bool,
) {
  set_time_limit(120s)
  audit_moves(["ann", if is_alone { "ann/tablet" } else { "anna" }, "ann/laptop"], moves, page_size)
}

// Generated moves and mixes seldom make edits meet. Here three devices fight over two messages.
test "the rules hold while edits keep clashing on a bad network" {
  set_time_limit(120s)
  seed = each(0..20)
  devices: List<Text> = ["ann", "ann/laptop", "ann/tablet"]
  var audit = Audit.new(), rng = random.new(seed), times_shown = 0
  for device in devices { expect audit.take_step(:join(device)) }
  for _ in 0..2 { expect audit.take_step(by("ann", :post("ok"))) }
  expect audit.take_step(:set_seed(seed))
  for fault in Fault.all {
    expect audit.take_step(:set_chance(fault, 15 * (1 + seed % 3)))
  }

  for index in 0..200 {
    seat = Seat.all[rng.below(3)]
    id = rng.between(1, 2)
    move: Move = match rng.below(20) {
      0..=7 => :edit(seat, id, :fresh)
      8 if index > 150 => :delete(seat, id)
      9 => :post(seat, :yes)
      10 => :mark_read(seat)
      11 => :toggle_online(seat)
      12 => :toggle_running(seat)
      13 if not audit.world.is_server_running or rng.chance(0.2) => :toggle_server
      else => :pause(1)
    }

    _ = audit.take_step(move.step(audit.world, devices, index))
    times_shown += devices.count(
      device => not account_of(audit.world, device).turned_down_edits().is_empty()
    )
  }

  expect times_shown > 0
  audit.finish()
}

// Generated moves seldom have anything to take back. Here three devices are often offline.
test "the rules hold while messages are taken back, and it ends as if they'd never been written" {
  set_time_limit(120s)
  seed = each(0..20)
  devices: List<Text> = ["ann", "ann/laptop", "bob"]
  var steps = devices.map(device => Step.join(device)) + [by("ann", :post("ok")), :set_seed(seed)]
  for fault in Fault.all { steps.push(:set_chance(fault, 15 * (seed % 4))) }
  var audit = Audit.new(), rng = random.new(seed), times_taken_back = 0
  for step in steps { expect audit.take_step(step) }

  // `steps` becomes the same run, with a wait for each unsend and for the post that it took back.
  for index in 0..200 {
    seat = Seat.all[rng.below(3)]
    device = devices[Int(seat)]
    node = audit.world.nodes[device]
    move: Move = match rng.below(20) {
      _ if not node.is_running => :toggle_running(seat)
      0..=4 => :post(seat, Word.all[rng.below(3)])
      5..=9 => :unsend(seat)
      10..=12 => :edit(seat, rng.between(1, 3), :fresh)
      13 => :delete(seat, rng.between(2, 6))
      14..=16 if node.is_online or rng.chance(0.6) => :toggle_online(seat)
      17 => :mark_read(seat)
      18 if not audit.world.is_server_running or rng.chance(0.2) => :toggle_server
      else => :toggle_running(seat)
    }

    step = move.step(audit.world, devices, index)
    if not audit.take_step(step) { continue }
    if move is :unsend(_) {
      at = steps.find_last_where(
        done => done is :gesture(sender, :act(:post(_))) and sender == device
      )
      steps[at else panic("no post")] = :wait(1)
      times_taken_back += 1
    }

    steps.push(if move is :unsend(_) { :wait(1) } else { step })
  }

  expect times_taken_back > 0
  var plain = after(steps), real = copy audit.world
  everything = Command.show(devices + ["server", "network"])
  for step in [Step.wait(0), :heal] {
    plain.take_step(step)
    real.take_step(step)
    expect player.play(edit real, everything) == player.play(edit plain, everything)
  }

  audit.finish()
}
