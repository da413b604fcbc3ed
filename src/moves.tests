// Moves for three devices, and audits of the runs that generated ones make. clashes.tests and
// unsend.tests draw the same moves with weights of their own.
import random
import ./audit { Audit }
import ./network { Fault, Kind, Percent }
import ./scenes { by }
import ./world { Step, World }

// With so few devices, messages and words, generated moves often meet, and often say the same
// thing.
pub type Seat = first | second | third
pub type Word = yes | no | fresh
type SmallId = Int where 1 <= it <= 6
type Pause = Int where 1 <= it <= 35
type SmallPage = Int where 1 <= it <= 3

pub type Move =
  | post(Seat, Word)
  | edit(Seat, SmallId, Word)
  | delete(Seat, SmallId)
  | unsend(Seat)
  | scroll(Seat)
  | jump(Seat, SmallId)
  | mark_read(Seat)
  | toggle_online(Seat)
  | toggle_running(Seat)
  | toggle_server
  | fault(Fault, Seat, Kind)
  | chance(Fault, Percent)
  | pause(Pause)

fn Word.text(self, index: Int) -> Text {
  if self is :fresh { "text {index}" } else { @name }
}

pub fn Move.step(self, world: World, devices: [Text], index: Int) -> Step {
  match self {
    :post(seat, word) => by(devices[Int(seat)], :post(word.text(index)))
    :edit(seat, id, word) => by(devices[Int(seat)], :edit(id, word.text(index)))
    :delete(seat, id) => by(devices[Int(seat)], :delete(id))
    :unsend(seat) => :gesture(devices[Int(seat)], :unsend)
    :scroll(seat) => :gesture(devices[Int(seat)], :scroll)
    :jump(seat, id) => :gesture(devices[Int(seat)], :jump(id))
    :mark_read(seat) => :gesture(devices[Int(seat)], :mark_read)
    :toggle_online(seat) =>
      :set_online(devices[Int(seat)], not world.nodes[devices[Int(seat)]].is_online)
    :toggle_running(seat) => if world.nodes[devices[Int(seat)]].is_running {
      :crash_phone(devices[Int(seat)])
    } else {
      :restart_phone(devices[Int(seat)])
    }
    :toggle_server => if world.is_server_running { :crash_server } else { :restart_server }
    :fault(fault, seat, kind) => :plan_fault(fault, devices[Int(seat)], kind)
    :chance(fault, percent) => :set_chance(fault, percent)
    :pause(_) => :wait(1)
  }
}

// The devices join, the first of them posts a few times, and then the network goes bad.
pub fn opening(devices: [Text], post_count: Size, seed: Int, fault_chance: Percent) -> List<Step> {
  var steps = devices.map(device => Step.join(device))
  for _ in 0..post_count { steps.push(by(devices[0], :post("ok"))) }
  steps.push(:set_seed(seed))
  for fault in Fault.all { steps.push(:set_chance(fault, fault_chance)) }
  steps
}

// Draws one of the choices, each as often as its weight says.
pub fn draw<T: Copy>(edit rng: random.Rng, choices: [T], weight: fn(T) -> Size) -> T {
  tickets = choices.flat_map(choice => List.filled(weight(choice), choice))
  tickets[rng.below(tickets.size)]
}

// A server that's down is always ready to come back, but one that's up seldom goes down.
pub fn should_toggle_server(edit rng: random.Rng, world: World) -> Bool {
  not world.is_server_running or rng.chance(0.2)
}

fn audit_moves(devices: [Text], moves: [Move], page_size: SmallPage) {
  // The third joins last, and so starts with a gap.
  var steps: List<Step> = [:set_page_size(page_size), :join(devices[0]), :join(devices[1])]
  for n in 1..=4 { steps.push(by(devices[n % 2], :post("opening {n}"))) }
  steps.push(:join(devices[2]))

  var audit = Audit.after(steps)
  for index, move in moves {
    times = if move is :pause(ticks) { ticks } else { 1 }
    for _ in 0..times { _ = audit.take_step(move.step(audit.world, devices, index)) }
  }

  audit.finish()
}

test "the rules hold after each step, whatever happens" (moves: List<Move>, page_size: SmallPage) {
  set_time_limit(120s)
  audit_moves(["ann", "bob", "cy"], moves, page_size)
}

test "the rules hold when one person has several devices" (
  moves: List<Move>,
  page_size: SmallPage,
  is_alone: Bool,
) {
  set_time_limit(120s)
  audit_moves(["ann", if is_alone { "ann/tablet" } else { "anna" }, "ann/laptop"], moves, page_size)
}
