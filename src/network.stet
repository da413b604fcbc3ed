// A simulated network between the phones and the server, which loses, repeats and delays packets.
import random
import ./protocol { Reply, Request, Tick }

pub type Payload = to_server(Request) | to_phone(Reply)

// `device` says which phone is at the other end from the server.
pub data Packet { device: Text, payload: Payload }

pub type Kind = send | fetch | sync | ack | page | news | push

pub fn Packet.kind(self) -> Kind {
  match @payload {
    :to_server(:send(_)) => :send
    :to_server(:fetch(_)) => :fetch
    :to_server(:sync(_, _, _, _)) => :sync
    :to_phone(:ack(_, _, _)) => :ack
    :to_phone(:page(_)) => :page
    :to_phone(:news(_, _, _)) => :news
    :to_phone(:push(_) | :marker(_, _)) => :push
  }
}

// A repeated packet arrives once on time and once late.
pub type Fault = lose | repeat | delay

pub type Percent = Int where 0 <= it <= 100, "must be from 0 to 100"

// A planned fault makes a packet this late, and a chance one makes it up to this late.
pub const late_ticks = 30

// The packet is boxed because the heap moves these around, which is slow if they're large.
type InFlight { due: Tick, order: Int, packet: Box<Packet> }

fn arrives_first(a: InFlight, b: InFlight) -> Bool { (a.due, a.order) < (b.due, b.order) }

pub type Network {
  pub readonly sent: Int = 0,
  struck: Map<Fault, Int> = Map(),
  in_flight: Heap<InFlight> = Heap(),
  planned: Map<(Text, Kind), Deque<Fault>> = Map(),
  chances: Map<Fault, Percent> = Map(),
  rng: random.Rng = random.new(0),
}
  // It never makes up a packet, or alters one.
  claim every pub method except [send] {
    every packet: Packet {
      if @carries(packet) { (old self).carries(packet) }
    }
  }

pub spec fn Network.carries(self, packet: Packet) -> Bool {
  opaque
  any item in @in_flight.items() { item.packet.value == packet }
}

pub fn Network.new() -> Network {
  claim every packet: Packet { not result.carries(packet) }

  Network {}
}

pub fn Network.seed(edit self, seed: Int) { @rng = random.new(seed) }

pub fn Network.set_chance(edit self, fault: Fault, percent: Percent) { @chances[fault] = percent }

// Has a fault strike this device's next packet of this kind that has no fault planned yet.
pub fn Network.plan(edit self, fault: Fault, device: Str, kind: Kind) {
  @planned.get_or_insert((device, kind), Deque()).push_back(fault)
}

// Ends all faults. Packets that are already late stay late.
pub fn Network.heal(edit self) {
  @planned.clear()
  @chances.clear()
}

pub fn Network.is_empty(self) -> Bool { @in_flight.is_empty() }

pub fn Network.times_struck(self, fault: Fault) -> Int { @struck.get(fault) else 0 }

// A packet that no fault strikes arrives in the same tick, after those that were sent before it.
pub fn Network.send(edit self, now: Tick, take packet: Packet) {
  claim every other: Packet {
    if @carries(other) { other == old packet or (old self).carries(other) }
  }

  @sent += 1
  (fault, lateness) = @choose_fault(packet) else {
    @schedule(now, packet)
    return
  }

  @struck.increment(fault)
  match fault {
    :lose => {}
    :repeat => {
      @schedule(now, packet)
      @schedule(now + lateness, packet)
    }
    :delay => @schedule(now + lateness, packet)
  }
}

fn Network.choose_fault(edit self, packet: Packet) -> (Fault, Tick)? {
  if edit @planned.get((packet.device, packet.kind())) is some(faults) {
    if faults.pop_front() is some(fault) { return (fault, late_ticks) }
  }

  for fault in Fault.all {
    if @chances.get(fault) is some(percent) and @rng.below(100) < percent {
      return (fault, @rng.between(1, late_ticks))
    }
  }

  none
}

fn Network.schedule(edit self, due: Tick, take packet: Packet) {
  @in_flight.push(InFlight { due, order: @sent, packet: Box.of(packet) }, arrives_first)
}

// Takes the next packet that has arrived by `now`.
pub fn Network.next_arrival(edit self, now: Tick) -> Packet? {
  claim if result is some(packet) { (old self).carries(packet) }

  if (try @in_flight.peek()).due > now { return none }
  (try @in_flight.pop(arrives_first)).packet.value
}
