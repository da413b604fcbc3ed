// A slow, plain model of what each screen should say. It's told what the users did and which
// packets arrived, and never looks inside a phone or the server. It takes no text from the packets
// either, and checks each read marker in them against its own.
import ./network { Packet }
import ./protocol { Act, Body, Update }
import ./world { Gesture, Step }

// A post, an edit or a deletion that the server has carried out.
data Event { id: Int, device: Text, serial: Int, body: Body }

data DeviceState {
  acts: List<Act> = [],
  heard_before: List<Map<Int, Int>> = [],  // What `heard` was at each of the acts.
  taken_back: Set<Int> = Set(),
  acts_when_connected: Int = 0,  // How many acts it had when it was last connected.
  carried_out: Int = 0,
  acknowledged: Int = 0,
  turned_down: Set<Int> = Set(),              // By the server, whether or not the device knows.
  turned_down_edits: Map<Int, Text> = Map(),  // Those on the screen, for each message.
  // For each edit and deletion, the version that its message had once the server had dealt with it.
  came_out: Map<Int, Int> = Map(),
  fetched: Set<Int> = Set(),
  heard: Map<Int, Int> = Map(),  // The highest version that has arrived, for each message.
  latest: Int = 0,
  as_of: Int = 0,
  last_read: Int = 0,
  wanted: List<Int> = [],
  is_online: Bool = true,
  is_running: Bool = true,
}

pub type Model {
  events: List<Event> = [],
  states: Map<Text, DeviceState> = Map(),
  markers: Map<Text, Int> = Map(),
  page_size: Int = 3,
}

pub fn Model.new() -> Model { Model {} }

pub fn owner(device: Str) -> Str { device[..device.find('/') else device.size] }

// Everything that a message has said, oldest first.
pub fn Model.bodies(self, id: Int) -> List<Body> {
  @events.filter(event => event.id == id).map(event => event.body)
}

pub fn Model.as_of(self, device: Str) -> Int { @states[device].as_of }

pub fn Model.last_read(self, device: Str) -> Int { @states[device].last_read }

// The furthest marker that any of this device's user's syncs has brought to the server.
fn Model.marker(self, device: Str) -> Int { @markers.get(owner(device)) else 0 }

// Whether the user has scrolled or jumped to a message that hasn't come.
fn Model.is_waiting(self, device: Str) -> Bool {
  @states[device].wanted.any(id => not @states[device].fetched.has(id))
}

// Whether every phone has heard of every change, has its user's marker, and has nothing left to
// send or to fetch.
pub fn Model.is_settled(self) -> Bool {
  @states.all((device, state) => {
    state.as_of == @events.size
      and state.last_read == @marker(device)
      and @pending(device).is_empty()
      and not @is_waiting(device)
  })
}

fn Model.newest_at(self, version: Int) -> Int {
  @events[..version].count(event => event.body is :posted(_))
}

pub fn Model.take_step(edit self, step: Step) {
  match step {
    :join(device) => @states[device] = DeviceState {}
    :gesture(device, gesture) => @make_gesture(device, gesture)
    :set_online(device, is_online) => @states[device].is_online = is_online
    :crash_phone(device) => {
      @states[device].is_running = false
      @states[device].wanted = []
    }
    :restart_phone(device) => @states[device].is_running = true
    :set_page_size(size) => @page_size = size
    :heal => for _, edit state in @states { (state.is_online, state.is_running) = (true, true) }
    else => {}
  }

  for _, edit state in @states {
    if state.is_online and state.is_running { state.acts_when_connected = state.acts.size }
  }
}

// Whether an unsend has to work now. It's none if the message may be waiting behind a full batch.
pub fn Model.can_unsend(self, device: Str) -> Bool? {
  state = @states[device]
  serial = @pending_posts(device).last() else return false
  if not state.is_running { return false }
  if serial > state.acts_when_connected { return true }
  if serial <= 50 { false } else { none }
}

// Whether an edit or a deletion of this message has to work now.
pub fn Model.can_amend(self, device: Str, id: Int) -> Bool {
  state = @states[device]
  if not state.is_running or not state.fetched.has(id) { return false }
  shown = @events[state.heard[id] - 1]
  owner(shown.device) == owner(device)
    and shown.body is not :deleted
    and not state.acts.has(:delete(id))
}

fn Model.make_gesture(edit self, device: Str, gesture: Gesture) {
  newest = @newest_at(@states[device].latest)
  newest_post = @pending_posts(device).last()
  edit state = @states[device]
  missing = List.filled_by(newest, index => index + 1).filter(id => not state.fetched.has(id))
  match gesture {
    :act(act) => {
      state.acts.push(act)
      state.heard_before.push(state.heard)
      if act is :edit(id, _) | :delete(id) { _ = state.turned_down_edits.swap_remove(id) }
    }
    :unsend => _ = state.taken_back.add(newest_post else panic("no message was pending"))
    :mark_read => {
      state.last_read = newest
      state.turned_down_edits.clear()
    }
    :scroll => state.wanted = page_from(missing.last() else 0, -1, missing, @page_size)
    :jump(id) => state.wanted = page_from(id, 1, missing, @page_size)
  }
}

fn page_from(start: Int, direction: Int, missing: [Int], size: Int) -> List<Int> {
  var page = List<Int>(), id = start
  while page.size < size and missing.has(id) {
    page.push(id)
    id += direction
  }

  page
}

pub fn Model.deliver(edit self, packet: Packet) {
  match packet.payload {
    :to_server(:send(actions)) => for action in actions { @carry_out(packet.device, action.serial) }
    :to_server(:sync(_, _, _, last_read)) => {
      expect last_read <= @states[packet.device].last_read
      @markers[owner(packet.device)] = max(@marker(packet.device), last_read)
    }
    :to_server(:fetch(_)) => {}
    :to_phone(reply) => {
      if reply is :news(_, last_read, _) | :marker(last_read, _) {
        expect last_read <= @marker(packet.device)
        @states[packet.device].last_read = max(@states[packet.device].last_read, last_read)
      }

      edit state = @states[packet.device]
      state.hear(reply.update())
      if reply is :ack(serial, _, _) { state.acknowledge(serial) }
      for id in state.turned_down_edits.keys() {
        if @events[state.heard[id] - 1].body is :deleted {
          _ = state.turned_down_edits.swap_remove(id)
        }
      }
    }
  }
}

fn Model.carry_out(edit self, device: Str, serial: Int) {
  // Nothing that was taken back ever reaches the server, which doesn't wait for it.
  expect not @states[device].taken_back.has(serial)
  var next = @states[device].carried_out + 1
  while @states[device].taken_back.has(next) { next += 1 }
  if serial != next { return }
  @states[device].carried_out = serial
  (id, body) = match @states[device].acts[serial - 1] {
    :post(text) => (@newest_at(@events.size) + 1, Body.posted(text))
    :edit(id, text) => (id, Body.edited(text))
    :delete(id) => (id, Body.deleted)
  }

  if not @events.any(event => event.id == id and event.body is :deleted) {
    if body is :edited(_) and @clashes(device, serial, id) {
      _ = @states[device].turned_down.add(serial)
    } else {
      @events.push(Event { id, device, serial, body })
    }
  }

  last = @events.find_last_where(event => event.id == id) else panic("no such message")
  @states[device].came_out[serial] = last + 1
}

// Whether another device has made any edit that this one hadn't heard of when it made this act.
fn Model.clashes(self, device: Str, serial: Int, id: Int) -> Bool {
  unheard = @events[@states[device].heard_before[serial - 1][id]..]
  unheard.any(event => event.id == id and event.body is :edited(_) and event.device != device)
}

// It stops at the first edit or deletion whose outcome wouldn't be on the screen.
fn DeviceState.acknowledge(edit self, last: Int) {
  for serial in @acknowledged + 1..=last {
    if @acts[serial - 1] is :edit(id, _) | :delete(id) {
      later = @acts[serial..]
      is_latest = not later.any(act => act is :edit(other, _) | :delete(other) and other == id)
      if is_latest and @turned_down.has(serial) and @acts[serial - 1] is :edit(_, text) {
        @turned_down_edits[id] = text
      } else if @heard[id] < @came_out[serial] {
        return
      }
    }

    @acknowledged = serial
  }
}

fn DeviceState.hear(edit self, update: Update) {
  @latest = max(@latest, update.head.version)
  if update.since <= @as_of { @as_of = max(@as_of, update.head.version) }
  @fetched.extend(update.messages.map(message => message.id))
  versions = update.messages.map(message => (message.id, message.revision.version))
    + update.amendments.map(amendment => (amendment.id, amendment.revision.version))
  for (id, version) in versions { @heard[id] = max(@heard.get(id) else 0, version) }
}

// Returns the lines that `show` should print for a device.
pub fn Model.screen(self, device: Str) -> List<Text> {
  var lines: List<Text> = [@heading(device)]
  lines.append(@timeline(@states[device]))
  pending = @pending(device)
  if not pending.is_empty() { lines.push("  --- not yet confirmed ---") }
  lines.append(pending)
  for id in 1..=@events.size {
    if @states[device].turned_down_edits.get(id) is some(text) {
      lines.push("  ! edit of #{id} turned down: {text}")
    }
  }

  lines.push("")
  lines
}

fn Model.heading(self, device: Str) -> Text {
  state = @states[device]
  var count = 0, is_exact = state.as_of == state.latest
  for id in state.last_read + 1..=@newest_at(state.as_of) {
    if state.fetched.has(id) {
      event = @events[state.heard[id] - 1]
      if owner(event.device) != owner(device) and event.body is not :deleted { count += 1 }
    } else {
      is_exact = false
    }
  }

  status = match (state.is_running, state.is_online) {
    (false, _) => " (crashed)"
    (true, false) => " (offline)"
    (true, true) => ""
  }

  label = if is_exact { "exact" } else { "minimum" }
  marker = if state.last_read == 0 { "" } else { " after #{state.last_read}" }
  "{device}{status}: {count} unread ({label}){marker}, as of change {state.as_of}"
}

fn Model.timeline(self, state: DeviceState) -> List<Text> {
  var lines = List<Text>()
  ids = List.filled_by(@newest_at(state.latest), index => index + 1)
  for run in ids.chunks_by(id => state.fetched.has(id)) {
    if state.fetched.has(run[0]) {
      for id in run { lines.push(@events[state.heard[id] - 1].line()) }
      continue
    }

    span = if run.size == 1 { "#{run[0]}" } else { "#{run[0]} to #{run[run.size - 1]}" }
    waiting = match run.count(id => state.heard.has(id)) {
      0 => ""
      1 => ", 1 change waiting"
      count => ", {count} changes waiting"
    }

    lines.push("  ~~~ gap: {span} not fetched{waiting} ~~~")
  }

  lines
}

fn Event.line(self) -> Text {
  match @body {
    :posted(text) => "  #{@id} {owner(@device)}: {text}"
    :edited(text) => "  #{@id} {owner(@device)} (edited): {text}"
    :deleted => "  #{@id} {owner(@device)} (deleted)"
  }
}

// Returns the serials of a device's messages that are neither confirmed nor taken back.
fn Model.pending_posts(self, device: Str) -> List<Int> {
  state = @states[device]
  var confirmed = Set<Int>()
  for event in @events {
    if event.device == device and state.fetched.has(event.id) { _ = confirmed.add(event.serial) }
  }

  List.filled_by(state.acts.size, index => index + 1).filter(serial => {
    state.acts[serial - 1] is :post(_)
      and not confirmed.has(serial)
      and not state.taken_back.has(serial)
  })
}

fn Model.pending(self, device: Str) -> List<Text> {
  state = @states[device]
  posts = @pending_posts(device)
  var lines = List<Text>()
  for index, act in state.acts {
    match act {
      :post(text) => if posts.has(index + 1) { lines.push("  {owner(device)}: {text}") }
      :edit(id, _) => if index >= state.acknowledged { lines.push("  editing #{id}") }
      :delete(id) => if index >= state.acknowledged { lines.push("  deleting #{id}") }
    }
  }

  lines
}
