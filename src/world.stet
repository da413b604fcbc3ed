// Runs a server and some phones on the simulated network, one step at a time.
part rules

import ./network { Fault, Kind, Network, Packet, Percent }
import ./past { Past }
import ./phone { Phone }
import ./protocol { Act, PageSize, Serial, Tick, user_of }
import ./server { Server }
import ./stretches { Id }
import ./timeline
import ./unread { agrees_with_past, true_count }

// What a user does with a phone.
pub type Gesture = act(Act) | unsend | scroll | jump(Id) | mark_read

pub type Step =
  | join(device: Text)
  | gesture(device: Text, Gesture)
  | set_online(device: Text, Bool)
  | crash_phone(device: Text)
  | restart_phone(device: Text)
  | crash_server
  | restart_server
  | set_page_size(PageSize)
  | set_seed(Int)
  | set_chance(Fault, Percent)
  | plan_fault(Fault, device: Text, Kind)
  | wait(ticks: Tick)
  | heal

// Why a step can't be taken. A step that's refused changes nothing.
pub data Refused { reason: Text }

// A phone as the simulator runs it.
pub data PhoneNode { phone: Phone, is_online: Bool = true, is_running: Bool = true }

fn PhoneNode.is_connected(self) -> Bool { @is_online and @is_running }

pub const default_page_size = 3

pub type World {
  pub readonly now: Tick = 0,
  pub readonly server: Server = Server.new(),
  pub readonly is_server_running: Bool = true,
  pub readonly nodes: Map<Text, PhoneNode> = Map(),  // One for each device.
  pub readonly network: Network = Network.new(),
  pub readonly crashes: Int = 0,
  arrivals: List<Packet>? = none,  // Only kept during a traced step.
  page_size: PageSize = default_page_size,
  // The furthest that each user has read, on any device.
  furthest_read: ProofOnly<SpecMap<Text, Size>> = proof_only(SpecMap<Text, Size>()),
}
  // Every reply that's on its way is true, so every phone stays right about the server's past.
  claim every packet: Packet {
    if @network.carries(packet) { is_true(packet, @server.conversation.past) }
  }

  claim every device, node in @nodes { node.phone.account.device == device }
  claim every _, node in @nodes {
    node.phone.account.history.follows(@server.conversation.past)
  }

  // Rule 7: no marker is past the furthest that its user has read, and none moves back.
  claim every device, node in @nodes {
    node.phone.account.last_read <= (@furthest_read.get(user_of(device)) else 0)
  }

  claim every user, last_read in @server.markers { last_read <= (@furthest_read.get(user) else 0) }
  claim every packet: Packet {
    if @network.carries(packet) { was_read(packet, @furthest_read) }
  }

  claim every method except [node] {
    every device, was in old @nodes {
      @nodes.get(device) is some(node)
        and node.phone.account.last_read >= was.phone.account.last_read
    }
  }

  // Rule 9: neither the network nor the server ever has a message that was taken back.
  claim every packet: Packet {
    if @network.carries(packet) { holds_only_sent(packet, @nodes) }
  }

  claim every message in @server.conversation.messages {
    was_sent(message.origin.device, message.origin.serial, @nodes)
  }

  claim every method except [node] {
    every device, was in old @nodes {
      every serial: Int {
        if was.phone.account.outbox.taken_back.has(serial) {
          @nodes.get(device) is some(node) and node.phone.account.outbox.taken_back.has(serial)
        }
      }
    }
  }

spec fn was_sent(device: Str, serial: Int, nodes: Map<Text, PhoneNode>) -> Bool {
  nodes.get(device) is some(node) and node.phone.account.outbox.has_sent(serial)
}

spec fn holds_only_sent(packet: Packet, nodes: Map<Text, PhoneNode>) -> Bool {
  :to_server(:send(actions)) = packet.payload else return true
  every action in actions { was_sent(packet.device, action.serial, nodes) }
}

// Whether the marker in a packet, if it has one, is no further than its user has read.
spec fn was_read(packet: Packet, furthest_read: SpecMap<Text, Size>) -> Bool {
  last_read = match packet.payload {
    :to_server(request) => request.last_read()
    :to_phone(reply) => reply.last_read()
  }

  (last_read else 0) <= (furthest_read.get(user_of(packet.device)) else 0)
}

spec fn is_true(packet: Packet, past: Past) -> Bool {
  if packet.payload is :to_phone(reply) { past.confirms(reply.update()) } else { true }
}

pub fn World.new() -> World { World {} }

pub fn World.node(self, device: Str) -> edit PhoneNode fails Refused {
  @nodes.get(device) else fail Refused { reason: "{device} hasn't joined" }
}

// Whatever happens to a phone or to the server takes one tick. Settings take no time.
pub fn World.take_step(edit self, step: Step) {
  // Only her own reading moves how far a user has read.
  claim every user: Text {
    @furthest_read.get(user) == (old @furthest_read).get(user)
      or (step is :gesture(device, :mark_read) and user_of(device) == user)
  }

  // An unsend works just when its device is running and has a newest post that was never sent.
  claim if step is :gesture(device, :unsend) {
    succeeds
      == ((old @nodes).get(device) is some(was)
        and was.is_running
        and was.phone.account.outbox.can_unsend())
  }

  claim if succeeds and step is :gesture(device, :unsend) {
    (old @nodes).get(device)?.phone.account.outbox.posts.last() is some(post)
      and @nodes.get(device) is some(node)
      and node.phone.account.outbox.taken_back.has(post.serial)
  }

  match step {
    :join(device) => {
      if @nodes.has(device) { fail Refused { reason: "{device} has already joined" } }
      if user_of(device) != device { _ = @node(user_of(device)) }
      @nodes[device] = PhoneNode { phone: Phone.new(device) }
    }
    :gesture(device, gesture) => @make_gesture(device, gesture)
    :set_online(device, is_online) => @node(device).set_online(is_online)
    :crash_phone(device) => {
      edit node = @node(device)
      if not node.is_running {
        fail Refused { reason: "{device}'s phone has already crashed" }
      }

      node.phone.crash()
      node.is_running = false
      @crashes += 1
    }
    :restart_phone(device) => {
      edit node = @node(device)
      if node.is_running { fail Refused { reason: "{device}'s phone hasn't crashed" } }
      node.is_running = true
    }
    :crash_server => {
      if not @is_server_running { fail Refused { reason: "the server has already crashed" } }
      @server.crash()
      @is_server_running = false
      @crashes += 1
    }
    :restart_server => {
      if @is_server_running { fail Refused { reason: "the server hasn't crashed" } }
      @is_server_running = true
    }
    :set_page_size(size) => @page_size = size
    :set_seed(seed) => @network.seed(seed)
    :set_chance(fault, percent) => @network.set_chance(fault, percent)
    :plan_fault(fault, device, kind) => {
      _ = @node(device)
      @network.plan(fault, device, kind)
    }
    :wait(ticks) => for _ in 0..ticks { @tick() }
    :heal => @heal()
  }

  if takes_a_tick(step) { @tick() }
}

// Takes a step, and returns the packets that reached the server or a phone, for an audit.
pub fn World.take_traced_step(edit self, step: Step) -> List<Packet> {
  @arrivals = List<Packet>()
  @take_step(step)
  @arrivals.take() else panic("a step doesn't end its own trace")
}

fn takes_a_tick(step: Step) -> Bool {
  match step {
    :join(_) | :gesture(_, _) | :set_online(_, _) | :crash_phone(_) | :restart_phone(_) => true
    :crash_server | :restart_server => true
    :set_page_size(_) | :set_seed(_) | :set_chance(_, _) | :plan_fault(_, _, _) => false
    :wait(_) | :heal => false
  }
}

fn PhoneNode.set_online(edit self, is_online: Bool) {
  if is_online and not @is_online { @phone.reconnect() }
  @is_online = is_online
}

fn World.make_gesture(edit self, device: Str, gesture: Gesture) {
  page_size = @page_size
  edit node = @node(device)
  if not node.is_running { fail Refused { reason: "{device}'s phone has crashed" } }
  match gesture {
    :act(act) => node.phone.act(act) catch refusal { fail Refused { reason: refusal.reason } }
    :unsend => node.phone.unsend() catch refusal { fail Refused { reason: refusal.reason } }
    :scroll => node.phone.scroll(page_size)
    :jump(id) => node.phone.jump(id, page_size) catch _ {
      fail Refused { reason: "{device}'s phone hasn't heard of message {id}" }
    }
    :mark_read => {
      node.phone.mark_read()
      spec newest = node.phone.account.history.latest.newest
      spec furthest = max(newest, @furthest_read.get(user_of(device)) else 0)
      @furthest_read = proof_only(@furthest_read.with_entry(user_of(device), furthest))
    }
  }
}

// Has each phone send what's due, and then delivers all that has arrived, including the replies.
fn World.tick(edit self) {
  @now += 1
  for device, edit node in @nodes {
    if not node.is_connected() { continue }
    for request in node.phone.poll(@now, @page_size) {
      @network.send(@now, Packet { device, payload: :to_server(request) })
    }
  }

  while @network.next_arrival(@now) is some(packet) { @deliver(packet) }
}

// A packet is dropped if whoever it's for is down or offline.
fn World.deliver(edit self, packet: Packet) {
  proved require is_true(packet, @server.conversation.past) and was_read(packet, @furthest_read)
  proved require holds_only_sent(packet, @nodes)

  match packet.payload {
    :to_server(request) => if @is_server_running {
      @note_arrival(packet)
      for outgoing in @server.handle(packet.device, request) {
        @network.send(@now, Packet { device: outgoing.to, payload: :to_phone(outgoing.reply) })
      }
    }
    :to_phone(reply) => {
      edit node = @nodes[packet.device]
      if not node.is_connected() { return }
      node.phone.receive(reply)
      @note_arrival(packet)
    }
  }
}

fn World.note_arrival(edit self, packet: Packet) {
  if edit @arrivals is some(arrivals) { arrivals.push(packet) }
}

// Ends all faults, brings everything back up, and waits until every phone has caught up.
fn World.heal(edit self) {
  claim every device, node in @nodes {
    node.phone.account.last_read == @server.last_read(user_of(device))
  }

  @network.heal()
  @is_server_running = true
  for _, edit node in @nodes {
    node.is_running = true
    node.set_online(true)
  }

  while not @is_settled() { @tick() }
}

fn World.is_settled(self) -> Bool {
  @network.is_empty() and @nodes.all((_, node) => {
    not node.phone.is_busy()
      and node.phone.account.history.synced == @server.conversation.head()
      and node.phone.account.last_read == @server.last_read(node.phone.account.user())
  })
}
