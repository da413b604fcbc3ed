// A slow, plain model of what each screen should say. It's told what the users did and which
// packets arrived, and never looks inside a phone or the server. It takes no text from the packets
// either, and checks each read marker in them against its own.
import ./network { Packet }
import ./protocol { Act, Body, Update }
import ./world { Gesture, Step }

// A post, an edit or a deletion that the server has carried out.
data Event { id: Int, device: Text, serial: Int, body: Body }

data Device {
  acts: List<Act> = [],
  heard_before: List<Map<Int, Int>> = [],  // What `heard` was at each of the acts.
  taken_back: Set<Int> = Set(),
  acts_when_connected: Int = 0,  // How many acts it had when it was last connected.
  carried_out: Int = 0,
  acknowledged: Int = 0,
  turned_down: Set<Int> = Set(),    // By the server, whether or not the device knows.
  notices: Map<Int, Text> = Map(),  // The turned-down words on the screen, for each message.
  // For each edit and deletion, the version that its message had once the server had dealt with it.
  came_out: Map<Int, Int> = Map(),
  fetched: Set<Int> = Set(),
  heard: Map<Int, Int> = Map(),  // The highest version that has arrived, for each message.
  latest: Int = 0,
  as_of: Int = 0,
  last_read: Int = 0,
  wanted: List<Int> = [],
  is_online: Bool = true,
  is_running: Bool = true,
}

pub type Model {
  events: List<Event> = [],
  devices: Map<Text, Device> = Map(),
  markers: Map<Text, Int> = Map(),
  page_size: Int = 3,
}

pub fn Model.new() -> Model { Model {} }

pub fn owner(device: Str) -> Str { device[..device.find('/') else device.size] }

// Everything that a message has said, oldest first.
pub fn Model.bodies(self, id: Int) -> List<Body> {
  @events.filter(event => event.id == id).map(event => event.body)
}

pub fn Model.as_of(self, name: Str) -> Int { @devices[name].as_of }

pub fn Model.last_read(self, name: Str) -> Int { @devices[name].last_read }

// The furthest marker that any of this device's user's syncs has brought to the server.
fn Model.marker(self, name: Str) -> Int { @markers.get(owner(name)) else 0 }

// Whether the user has scrolled or jumped to a message that hasn't come.
fn Model.is_waiting(self, name: Str) -> Bool {
  @devices[name].wanted.any(id => not @devices[name].fetched.has(id))
}

// Whether every phone has heard of every change, has its user's marker, and has nothing left to
// send or to fetch.
pub fn Model.is_settled(self) -> Bool {
  @devices.all((name, device) => {
    device.as_of == @events.size
      and device.last_read == @marker(name)
      and @pending(name).is_empty()
      and not @is_waiting(name)
  })
}

fn Model.newest_at(self, version: Int) -> Int {
  @events[..version].count(event => event.body is :posted(_))
}

pub fn Model.take_step(edit self, step: Step) {
  match step {
    :join(name) => @devices[name] = Device {}
    :gesture(name, gesture) => @make_gesture(name, gesture)
    :set_online(name, is_online) => @devices[name].is_online = is_online
    :crash_phone(name) => {
      @devices[name].is_running = false
      @devices[name].wanted = []
    }
    :restart_phone(name) => @devices[name].is_running = true
    :set_page_size(size) => @page_size = size
    :heal => for _, edit device in @devices { (device.is_online, device.is_running) = (true, true) }
    else => {}
  }

  for _, edit device in @devices {
    if device.is_online and device.is_running { device.acts_when_connected = device.acts.size }
  }
}

// Whether an unsend has to work now. It's none if the message may be waiting behind a full batch.
pub fn Model.can_unsend(self, name: Str) -> Bool? {
  device = @devices[name]
  serial = @pending_posts(name).last() else return false
  if not device.is_running { return false }
  if serial > device.acts_when_connected { return true }
  if serial <= 50 { false } else { none }
}

// Whether an edit or a deletion of this message has to work now.
pub fn Model.can_amend(self, name: Str, id: Int) -> Bool {
  device = @devices[name]
  if not device.is_running or not device.fetched.has(id) { return false }
  shown = @events[device.heard[id] - 1]
  owner(shown.device) == owner(name)
    and shown.body is not :deleted
    and not device.acts.has(:delete(id))
}

fn Model.make_gesture(edit self, name: Str, gesture: Gesture) {
  newest = @newest_at(@devices[name].latest)
  newest_post = @pending_posts(name).last()
  edit device = @devices[name]
  missing = List.filled_by(newest, index => index + 1).filter(id => not device.fetched.has(id))
  match gesture {
    :act(act) => {
      device.acts.push(act)
      device.heard_before.push(device.heard)
      if act is :edit(id, _) | :delete(id) { _ = device.notices.swap_remove(id) }
    }
    :unsend => _ = device.taken_back.add(newest_post else panic("no message was pending"))
    :mark_read => {
      device.last_read = newest
      device.notices.clear()
    }
    :scroll => device.wanted = page_from(missing.last() else 0, -1, missing, @page_size)
    :jump(id) => device.wanted = page_from(id, 1, missing, @page_size)
  }
}

fn page_from(start: Int, direction: Int, missing: [Int], size: Int) -> List<Int> {
  var page = List<Int>(), id = start
  while page.size < size and missing.has(id) {
    page.push(id)
    id += direction
  }

  page
}

pub fn Model.deliver(edit self, packet: Packet) {
  match packet.payload {
    :to_server(:send(actions)) => for action in actions { @carry_out(packet.device, action.serial) }
    :to_server(:sync(_, _, _, last_read)) => {
      expect last_read <= @devices[packet.device].last_read
      @markers[owner(packet.device)] = max(@marker(packet.device), last_read)
    }
    :to_server(:fetch(_)) => {}
    :to_phone(reply) => {
      if reply is :news(_, last_read, _) | :marker(last_read, _) {
        expect last_read <= @marker(packet.device)
        @devices[packet.device].last_read = max(@devices[packet.device].last_read, last_read)
      }

      edit device = @devices[packet.device]
      device.hear(reply.update())
      if reply is :ack(serial, _, _) { device.acknowledge(serial) }
      for id in device.notices.keys() {
        if @events[device.heard[id] - 1].body is :deleted { _ = device.notices.swap_remove(id) }
      }
    }
  }
}

fn Model.carry_out(edit self, name: Str, serial: Int) {
  // Nothing that was taken back ever reaches the server, which doesn't wait for it.
  expect not @devices[name].taken_back.has(serial)
  var next = @devices[name].carried_out + 1
  while @devices[name].taken_back.has(next) { next += 1 }
  if serial != next { return }
  @devices[name].carried_out = serial
  (id, body) = match @devices[name].acts[serial - 1] {
    :post(text) => (@newest_at(@events.size) + 1, Body.posted(text))
    :edit(id, text) => (id, Body.edited(text))
    :delete(id) => (id, Body.deleted)
  }

  if not @events.any(event => event.id == id and event.body is :deleted) {
    if body is :edited(_) and @clashes(name, serial, id) {
      _ = @devices[name].turned_down.add(serial)
    } else {
      @events.push(Event { id, device: name, serial, body })
    }
  }

  last = @events.find_last_where(event => event.id == id) else panic("no such message")
  @devices[name].came_out[serial] = last + 1
}

// Whether another device has made any edit that this one hadn't heard of when it made this act.
fn Model.clashes(self, name: Str, serial: Int, id: Int) -> Bool {
  unheard = @events[@devices[name].heard_before[serial - 1][id]..]
  unheard.any(event => event.id == id and event.body is :edited(_) and event.device != name)
}

// It stops at the first edit or deletion whose outcome wouldn't be on the screen.
fn Device.acknowledge(edit self, last: Int) {
  for serial in @acknowledged + 1..=last {
    if @acts[serial - 1] is :edit(id, _) | :delete(id) {
      later = @acts[serial..]
      is_latest = not later.any(act => act is :edit(other, _) | :delete(other) and other == id)
      if is_latest and @turned_down.has(serial) and @acts[serial - 1] is :edit(_, text) {
        @notices[id] = text
      } else if @heard[id] < @came_out[serial] {
        return
      }
    }

    @acknowledged = serial
  }
}

fn Device.hear(edit self, update: Update) {
  @latest = max(@latest, update.head.version)
  if update.since <= @as_of { @as_of = max(@as_of, update.head.version) }
  @fetched.extend(update.messages.map(message => message.id))
  versions = update.messages.map(message => (message.id, message.revision.version))
    + update.amendments.map(amendment => (amendment.id, amendment.revision.version))
  for (id, version) in versions { @heard[id] = max(@heard.get(id) else 0, version) }
}

// Returns the lines that `show` should print for a user.
pub fn Model.screen(self, name: Str) -> List<Text> {
  var lines: List<Text> = [@heading(name)]
  lines.append(@timeline(@devices[name]))
  pending = @pending(name)
  if not pending.is_empty() { lines.push("  --- not yet confirmed ---") }
  lines.append(pending)
  for id in 1..=@events.size {
    if @devices[name].notices.get(id) is some(text) {
      lines.push("  ! edit of #{id} turned down: {text}")
    }
  }

  lines.push("")
  lines
}

fn Model.heading(self, name: Str) -> Text {
  device = @devices[name]
  var count = 0, is_exact = device.as_of == device.latest
  for id in device.last_read + 1..=@newest_at(device.as_of) {
    if device.fetched.has(id) {
      event = @events[device.heard[id] - 1]
      if owner(event.device) != owner(name) and event.body is not :deleted { count += 1 }
    } else {
      is_exact = false
    }
  }

  status = match (device.is_running, device.is_online) {
    (false, _) => " (crashed)"
    (true, false) => " (offline)"
    (true, true) => ""
  }

  label = if is_exact { "exact" } else { "minimum" }
  marker = if device.last_read == 0 { "" } else { " after #{device.last_read}" }
  "{name}{status}: {count} unread ({label}){marker}, as of change {device.as_of}"
}

fn Model.timeline(self, device: Device) -> List<Text> {
  var lines = List<Text>()
  ids = List.filled_by(@newest_at(device.latest), index => index + 1)
  for run in ids.chunks_by(id => device.fetched.has(id)) {
    if device.fetched.has(run[0]) {
      for id in run { lines.push(@events[device.heard[id] - 1].line()) }
      continue
    }

    span = if run.size == 1 { "#{run[0]}" } else { "#{run[0]} to #{run[run.size - 1]}" }
    waiting = match run.count(id => device.heard.has(id)) {
      0 => ""
      1 => ", 1 change waiting"
      count => ", {count} changes waiting"
    }

    lines.push("  ~~~ gap: {span} not fetched{waiting} ~~~")
  }

  lines
}

fn Event.line(self) -> Text {
  match @body {
    :posted(text) => "  #{@id} {owner(@device)}: {text}"
    :edited(text) => "  #{@id} {owner(@device)} (edited): {text}"
    :deleted => "  #{@id} {owner(@device)} (deleted)"
  }
}

// Returns the serials of a device's messages that are neither confirmed nor taken back.
fn Model.pending_posts(self, name: Str) -> List<Int> {
  device = @devices[name]
  var confirmed = Set<Int>()
  for event in @events {
    if event.device == name and device.fetched.has(event.id) { _ = confirmed.add(event.serial) }
  }

  List.filled_by(device.acts.size, index => index + 1).filter(serial => {
    device.acts[serial - 1] is :post(_)
      and not confirmed.has(serial)
      and not device.taken_back.has(serial)
  })
}

fn Model.pending(self, name: Str) -> List<Text> {
  device = @devices[name]
  posts = @pending_posts(name)
  var lines = List<Text>()
  for index, act in device.acts {
    match act {
      :post(text) => if posts.has(index + 1) { lines.push("  {owner(name)}: {text}") }
      :edit(id, _) => if index >= device.acknowledged { lines.push("  editing #{id}") }
      :delete(id) => if index >= device.acknowledged { lines.push("  deleting #{id}") }
    }
  }

  lines
}
