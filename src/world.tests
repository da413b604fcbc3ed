import random
import ./account { Account }
import ./audit { Audit }
import ./player
import ./protocol { Body }
import ./script { Command }
import ./timeline

fn World.take_steps(edit self, steps: [Step]) {
  for step in steps { @take_step(step) }
}

fn World.account(self, device: Str) -> read Account { @nodes[device].phone.account }

// Each row's text, or none for a gap.
fn World.bodies(self, device: Str) -> List<Body?> {
  timeline.rows(@account(device).history).map(row => {
    if row is :message(message) { some(message.revision.body) } else { none }
  })
}

fn by_ann(act: Act) -> Step { :gesture("ann", :act(act)) }

// Bob has message 1 and the newest page, 4 and 5, and has missed 2 and 3.
fn after_a_week_offline() -> World {
  var world = World.new()
  world.take_steps([:set_page_size(2), :join("ann"), :join("bob"), by_ann(:post("1"))])
  world.take_step(:set_online("bob", false))
  for id in 2..=5 { world.take_step(by_ann(:post("{id}"))) }
  world.take_step(:set_online("bob", true))
  world
}

test "a phone that was offline has a hole, until its user scrolls" {
  var world = after_a_week_offline()
  expect world.bodies("bob") == [:posted("1"), none, :posted("4"), :posted("5")]
  expect world.account("bob").unread() == :minimum(3)

  world.take_step(:gesture("bob", :scroll))
  expect world.bodies("bob") == world.bodies("ann")
  expect world.account("bob").unread() == :exact(5)
}

test "a scroll or a jump that was made offline is fetched on reconnecting" {
  var world = after_a_week_offline()
  world.take_steps([:set_online("bob", false), :gesture("bob", each(:scroll, :jump(2)))])
  expect world.bodies("bob")[1] is none

  world.take_step(:set_online("bob", true))
  expect world.bodies("bob") == world.bodies("ann")
}

test "a late page shows the amendments that overtook it" {
  var world = after_a_week_offline()

  // The crash stops the phone from asking again, so the late page is the only one.
  world.take_steps([:plan_fault(:delay, "bob", :page), :gesture("bob", :scroll)])
  world.take_steps([:crash_phone("bob"), :restart_phone("bob")])
  world.take_steps([by_ann(:edit(2, "two")), by_ann(:delete(3))])
  expect world.bodies("bob")[1] is none

  world.take_step(:wait(30))
  expect world.bodies("bob") == [:posted("1"), :edited("two"), :deleted, :posted("4"), :posted("5")]
}

test "a lost acknowledgment and a crash leave one copy" {
  var world = World.new()
  world.take_steps([:join("ann"), :plan_fault(:lose, "ann", :ack), by_ann(:post("hi"))])
  expect world.account("ann").outbox.size() == 1 and world.bodies("ann").is_empty()

  if each(true, false) {
    world.take_steps([:crash_phone("ann"), :restart_phone("ann")])
  }

  world.take_step(:wait(10))
  expect world.account("ann").outbox.is_empty() and world.bodies("ann") == [:posted("hi")]
  expect world.server.conversation.messages.size == 1
}

// The audit believes the simulator about what arrived, so these make sure that outages are real.
test "nothing reaches a server that's down" {
  var world = after_a_week_offline()
  world.take_step(:crash_server)
  expect world.take_traced_step(by_ann(:post("6"))).is_empty()
  expect world.server.conversation.messages.size == 5
}

test "nothing reaches a phone that's down or offline" {
  var world = after_a_week_offline()
  world.take_steps([each(:crash_phone("bob"), :set_online("bob", false)), by_ann(:delete(1))])
  world.take_step(:wait(30))
  expect world.bodies("bob")[0] == :posted("1")
}

test "a phone that crashes forgets its scroll" {
  var world = after_a_week_offline()
  world.take_steps([:plan_fault(:lose, "bob", :page), :gesture("bob", :scroll)])
  world.take_steps([:crash_phone("bob"), :restart_phone("bob"), :wait(30)])
  expect world.bodies("bob")[1] is none
}

test "a server that crashes forgets whom to push to" {
  var world = after_a_week_offline()
  world.take_steps([:crash_server, :restart_server])
  expect world.take_traced_step(by_ann(:delete(1))).map(packet => packet.kind()) == [:send, :ack]
}

test "a heartbeat finds a deletion whose push was lost" {
  var world = after_a_week_offline()
  world.take_steps([:plan_fault(:lose, "bob", :push), by_ann(:delete(1))])
  expect world.bodies("bob")[0] == :posted("1")
  world.take_step(:wait(20))
  expect world.bodies("bob")[0] == :deleted
}

test "a lost sync is tried again, even if an old answer turns up meanwhile" {
  var world = after_a_week_offline()
  world.take_steps([:set_online("bob", false), :plan_fault(:repeat, "bob", :news)])
  world.take_steps([:set_online("bob", true), :set_online("bob", false), by_ann(:delete(1))])

  // The second copy of that answer arrives a tick after the next sync is lost.
  world.take_steps([:wait(26), :plan_fault(:lose, "bob", :sync), :set_online("bob", true)])
  world.take_step(:wait(5))
  expect world.bodies("bob")[0] == :deleted
}

test "outboxes longer than a batch drain side by side, each in order" {
  var world = World.new()
  world.take_steps([:join("ann"), :join("bob"), :crash_server])
  for n in 1..=120 {
    for device in ["ann", "bob"] { world.take_step(:gesture(device, :act(:post("{n}")))) }
  }

  world.take_step(:heal)
  for device in ["ann", "bob"] {
    sent = world.server.conversation.messages.filter(message => message.origin.device == device)
    expect sent.map(message => message.revision.body)
      == List.filled_by(120, n => Body.posted("{n + 1}"))
  }
}

test "an amendment stays pending when an earlier send's answer doesn't show how it came out" {
  act: Act = each(:delete(1), :edit(1, "better"))
  var world = World.new()
  world.take_steps([:join("ann"), by_ann(:post("secret")), :plan_fault(:delay, "ann", :send)])
  world.take_steps([by_ann(:post("hi")), :wait(26), :plan_fault(:lose, "ann", :ack)])
  world.take_steps([by_ann(act), :wait(3), each(:set_online("ann", false), :crash_phone("ann"))])
  expect world.bodies("ann")[0] == :posted("secret")
  expect world.account("ann").outbox.actions().map(action => action.act) == [act]
}

// Ann's laptop is offline, and hasn't heard that her phone has edited message 1.
fn before_a_clash() -> World {
  var world = World.new()
  world.take_steps([:join("ann"), :join("ann/laptop"), by_ann(:post("six"))])
  world.take_steps([:set_online("ann/laptop", false), by_ann(:edit(1, "seven"))])
  world
}

fn by_laptop(act: Act) -> Step { :gesture("ann/laptop", :act(act)) }

test "an edit's words are kept when it's confirmed by the answer to an earlier send" {
  var world = before_a_clash()
  world.take_steps([
    :plan_fault(:lose, "ann/laptop", :news),
    :plan_fault(:delay, "ann/laptop", :send),
  ])
  world.take_steps([by_laptop(:post("hi")), :set_online("ann/laptop", true)])
  world.take_steps([:plan_fault(:lose, "ann/laptop", :ack), by_laptop(:edit(1, "eight"))])

  // Every retry is lost, so the only answer is to the late send, which has just the post.
  for _ in 0..10 { world.take_step(:plan_fault(:lose, "ann/laptop", :send)) }
  world.take_step(:wait(28))
  expect world.account("ann/laptop").outbox.size() == 1
  world.take_step(:wait(1))
  expect world.account("ann/laptop").outbox.is_empty()
  expect world.account("ann/laptop").turned_down_edits() == [(1, "eight")]
}

test "turned-down words outlast a server's crash, and a read while the edit is pending" {
  var world = before_a_clash()
  world.take_steps([by_laptop(:edit(1, "eight")), :plan_fault(:lose, "ann/laptop", :ack)])
  world.take_steps([:set_online("ann/laptop", true), :crash_server])
  world.take_steps([:gesture("ann/laptop", :mark_read), :heal])
  expect world.account("ann/laptop").turned_down_edits() == [(1, "eight")]
}

test "a late acknowledgment shows no words of a message that I've seen deleted" {
  var world = before_a_clash()
  world.take_steps([by_laptop(:edit(1, "eight")), :plan_fault(:delay, "ann/laptop", :ack)])
  world.take_steps([:set_online("ann/laptop", true), by_ann(:delete(1)), :heal])
  expect world.account("ann/laptop").turned_down_edits().is_empty()
}

const unsend_by_ann: Step = :gesture("ann", :unsend)

test "a message that has left the phone can't be taken back, whatever became of it" {
  var world = World.new()
  trouble: Step = each(
    :plan_fault(:lose, "ann", :ack),
    :plan_fault(:lose, "ann", :send),
    :plan_fault(:delay, "ann", :send),
    :crash_server,
  )

  world.take_steps([:join("ann"), trouble, by_ann(:post("hi"))])
  if each(true, false) { world.take_step(:set_online("ann", false)) }
  if each(true, false) {
    world.take_steps([:set_online("ann", false), :crash_phone("ann"), :restart_phone("ann")])
  }

  expect world.account("ann").outbox.size() == 1
  expect world.take_step(unsend_by_ann) fails Refused { .. }
  world.take_step(:heal)
  expect world.bodies("ann") == [:posted("hi")]
}

test "a connected phone can take back the messages that wait behind a full batch" {
  var audit = Audit.new()
  for step in [Step.join("ann"), :join("bob"), :crash_server] { expect audit.take_step(step) }
  for n in 1..=53 { expect audit.take_step(by_ann(:post("{n}"))) }
  for _ in 0..3 { expect audit.take_step(unsend_by_ann) }
  expect not audit.take_step(unsend_by_ann)
  expect audit.take_step(by_ann(:post("last")))
  audit.finish()
  expect audit.world.bodies("bob")[49..] == [:posted("50"), :posted("last")]
}

test "messages that were taken back use no room in a batch, and an unsend takes one tick" {
  var world = World.new()
  world.take_steps([:join("ann"), by_ann(:post("hi")), :set_online("ann", false)])
  for _ in 0..120 { world.take_step(by_ann(:post("oops"))) }
  world.take_step(by_ann(:delete(1)))
  start = world.now
  for _ in 0..120 { world.take_step(unsend_by_ann) }
  expect world.now == start + 120

  world.take_step(:set_online("ann", true))
  expect world.bodies("ann") == [:deleted] and world.account("ann").outbox.is_empty()
}

// With so few devices, messages and words, generated moves often meet, and often say the same
// thing.
type Seat = first | second | third
type Word = yes | no | fresh
type SmallId = Int where 1 <= it <= 6
type Pause = Int where 1 <= it <= 35
type SmallPage = Int where 1 <= it <= 3

type Move =
  | post(Seat, Word)
  | edit(Seat, SmallId, Word)
  | delete(Seat, SmallId)
  | unsend(Seat)
  | scroll(Seat)
  | jump(Seat, SmallId)
  | mark_read(Seat)
  | toggle_online(Seat)
  | toggle_running(Seat)
  | toggle_server
  | fault(Fault, Seat, Kind)
  | chance(Fault, Percent)
  | pause(Pause)

fn Word.text(self, index: Int) -> Text {
  if self is :fresh { "text {index}" } else { @name }
}

fn Move.step(self, world: World, devices: [Text], index: Int) -> Step {
  match self {
    :post(seat, word) => :gesture(devices[Int(seat)], :act(:post(word.text(index))))
    :edit(seat, id, word) => :gesture(devices[Int(seat)], :act(:edit(id, word.text(index))))
    :delete(seat, id) => :gesture(devices[Int(seat)], :act(:delete(id)))
    :unsend(seat) => :gesture(devices[Int(seat)], :unsend)
    :scroll(seat) => :gesture(devices[Int(seat)], :scroll)
    :jump(seat, id) => :gesture(devices[Int(seat)], :jump(id))
    :mark_read(seat) => :gesture(devices[Int(seat)], :mark_read)
    :toggle_online(seat) =>
      :set_online(devices[Int(seat)], not world.nodes[devices[Int(seat)]].is_online)
    :toggle_running(seat) => if world.nodes[devices[Int(seat)]].is_running {
      :crash_phone(devices[Int(seat)])
    } else {
      :restart_phone(devices[Int(seat)])
    }
    :toggle_server => if world.is_server_running { :crash_server } else { :restart_server }
    :fault(fault, seat, kind) => :plan_fault(fault, devices[Int(seat)], kind)
    :chance(fault, percent) => :set_chance(fault, percent)
    :pause(_) => :wait(1)
  }
}

fn audit_moves(devices: [Text], moves: [Move], page_size: SmallPage) {
  var audit = Audit.new()

  // The third joins last, and so starts with a gap.
  var opening: List<Step> = [:set_page_size(page_size), :join(devices[0]), :join(devices[1])]
  for n in 1..=4 {
    opening.push(:gesture(devices[n % 2], :act(:post("opening {n}"))))
  }

  opening.push(:join(devices[2]))
  for step in opening { expect audit.take_step(step) }

  for index, move in moves {
    times = if move is :pause(ticks) { ticks } else { 1 }
    for _ in 0..times { _ = audit.take_step(move.step(audit.world, devices, index)) }
  }

  audit.finish()
}

test "the rules hold after each step, whatever happens" (moves: List<Move>, page_size: SmallPage) {
  set_time_limit(120s)
  audit_moves(["ann", "bob", "cy"], moves, page_size)
}

test "the rules hold when one person has several devices" (
  moves: List<Move>,
  page_size: SmallPage,
  is_alone: Bool,
) {
  set_time_limit(120s)
  audit_moves(["ann", if is_alone { "ann/tablet" } else { "anna" }, "ann/laptop"], moves, page_size)
}

// Generated moves and mixes seldom make edits meet. Here three devices fight over two messages.
test "the rules hold while edits keep clashing on a bad network" {
  set_time_limit(120s)
  seed = each(0..20)
  devices: List<Text> = ["ann", "ann/laptop", "ann/tablet"]
  var audit = Audit.new(), rng = random.new(seed), times_shown = 0
  for device in devices { expect audit.take_step(:join(device)) }
  for _ in 0..2 { expect audit.take_step(by_ann(:post("ok"))) }
  expect audit.take_step(:set_seed(seed))
  for fault in Fault.all {
    expect audit.take_step(:set_chance(fault, 15 * (1 + seed % 3)))
  }

  for index in 0..200 {
    seat = Seat.all[rng.below(3)]
    id = rng.between(1, 2)
    move: Move = match rng.below(20) {
      0..=7 => :edit(seat, id, :fresh)
      8 if index > 150 => :delete(seat, id)
      9 => :post(seat, :yes)
      10 => :mark_read(seat)
      11 => :toggle_online(seat)
      12 => :toggle_running(seat)
      13 if not audit.world.is_server_running or rng.chance(0.2) => :toggle_server
      else => :pause(1)
    }

    _ = audit.take_step(move.step(audit.world, devices, index))
    times_shown += devices.count(
      device => not audit.world.account(device).turned_down_edits().is_empty()
    )
  }

  expect times_shown > 0
  audit.finish()
}

// Generated moves seldom have anything to take back. Here three devices are often offline.
test "the rules hold while messages are taken back, and it ends as if they'd never been written" {
  set_time_limit(120s)
  seed = each(0..20)
  devices: List<Text> = ["ann", "ann/laptop", "bob"]
  var steps = devices.map(device => Step.join(device)) + [by_ann(:post("ok")), :set_seed(seed)]
  for fault in Fault.all { steps.push(:set_chance(fault, 15 * (seed % 4))) }
  var audit = Audit.new(), rng = random.new(seed), times_taken_back = 0
  for step in steps { expect audit.take_step(step) }

  // `steps` becomes the same run, with a wait for each unsend and for the post that it took back.
  for index in 0..200 {
    seat = Seat.all[rng.below(3)]
    device = devices[Int(seat)]
    node = audit.world.nodes[device]
    move: Move = match rng.below(20) {
      _ if not node.is_running => :toggle_running(seat)
      0..=4 => :post(seat, Word.all[rng.below(3)])
      5..=9 => :unsend(seat)
      10..=12 => :edit(seat, rng.between(1, 3), :fresh)
      13 => :delete(seat, rng.between(2, 6))
      14..=16 if node.is_online or rng.chance(0.6) => :toggle_online(seat)
      17 => :mark_read(seat)
      18 if not audit.world.is_server_running or rng.chance(0.2) => :toggle_server
      else => :toggle_running(seat)
    }

    step = move.step(audit.world, devices, index)
    if not audit.take_step(step) { continue }
    if move is :unsend(_) {
      at = steps.find_last_where(done => done is :gesture(by, :act(:post(_))) and by == device)
      steps[at else panic("no post")] = :wait(1)
      times_taken_back += 1
    }

    steps.push(if move is :unsend(_) { :wait(1) } else { step })
  }

  expect times_taken_back > 0
  var plain = World.new(), real = copy audit.world
  plain.take_steps(steps)
  everything = Command.show(devices + ["server", "network"])
  for step in [Step.wait(0), :heal] {
    plain.take_step(step)
    real.take_step(step)
    expect player.play(edit real, everything) == player.play(edit plain, everything)
  }

  audit.finish()
}
