// Takes steps in a World, and checks rules 1 to 12 of NOTES.md against a plain record of what the
// users did, and against the model in model.tests. Each check says which rules it's for. Rule 6 is
// checked by `finish`, and the others after each step.
//
// Rule 13 is left out, since only main prints. It's claimed in main.stet, and tested in main.tests.
import ./account { Account }
import ./model { Model, owner }
import ./network { Fault, Packet }
import ./player
import ./protocol { Message }
import ./timeline
import ./world { Refused, Step, World }

data Post { device: Text, serial: Int, text: Text }

pub type Audit {
  pub readonly world: World = World.new(),
  model: Model = Model.new(),
  posts: List<Post> = [],  // Those that haven't been taken back.
  actions: Map<Text, Int> = Map(),
  planned_faults: Int = 0,
  // For each device and message, the index in the model's `bodies` of what was last on the screen.
  seen: Map<(Text, Int), Int> = Map(),
  markers: Map<Text, Int> = Map(),        // For each device, after the last step.
  furthest_read: Map<Text, Int> = Map(),  // For each user.
}

pub fn Audit.new() -> Audit { Audit {} }

// Starts an audit with some steps, none of which may be refused.
pub fn Audit.after(steps: [Step]) -> Audit {
  var audit = Audit.new()
  for step in steps { expect audit.take_step(step) }
  audit
}

// Returns false if the step was refused.
pub fn Audit.take_step(edit self, step: Step) -> Bool {
  must_work = @must_work(step)
  arrived = @world.take_traced_step(step) catch Refused(_) {
    expect must_work != true
    return false
  }

  expect must_work != false
  @record(step, arrived)
  if step is :gesture(device, :act(:edit(id, _) | :delete(id))) { @check_author(device, id) }
  for _, node in copy @world.nodes {
    account = node.phone.account
    @check_rows(account)
    @check_own_posts(account)
    @check_unread(account)
    @check_marker(account)
    @check_screen(account.device)
  }

  true
}

// Whether a step has to work or has to be refused, or none if the model can't say. This checks rule
// 11, since the model refuses to amend a message that the same device has deleted.
fn Audit.must_work(self, step: Step) -> Bool? {
  match step {
    :gesture(device, :unsend) => @model.can_unsend(device)
    :gesture(device, :act(:edit(id, _) | :delete(id))) => @model.can_amend(device, id)
    else => none
  }
}

// Brings the record and the model up to date with a step, and the packets that arrived during it.
fn Audit.record(edit self, step: Step, arrived: [Packet]) {
  @model.take_step(step)
  match step {
    :gesture(device, :act(act)) => {
      @actions.increment(device)
      if act is :post(text) { @posts.push(Post { device, serial: @actions[device], text }) }
    }
    :gesture(device, :unsend) => {
      at = @posts.find_last_where(post => post.device == device) else panic("no post")
      _ = @posts.remove(at)
    }
    :gesture(device, :mark_read) => {
      @furthest_read[owner(device)] = max(@furthest(device), @model.last_read(device))
    }
    :plan_fault(_, _, _) => @planned_faults += 1
    else => {}
  }

  for packet in arrived { @model.deliver(packet) }
}

// Rule 5, for an amendment that a phone has accepted.
fn Audit.check_author(self, device: Str, id: Int) {
  expect owner(@posts[@find_post(@truth()[id - 1])].device) == owner(device)
}

// Compares all that a phone prints with the model's screen. That checks three more rules:
// - Rule 8, since a message keeps its text in the model if `Model.clashes` turns an edit down.
// - Rule 10, since an unsend leaves the model's pending amendments alone.
// - Rule 12, since the model's `acknowledge` only ends an amendment whose outcome is on the screen.
fn Audit.check_screen(edit self, device: Str) {
  expect player.play(edit @world, :show([device])) == @model.screen(device)
}

fn Audit.truth(self) -> [Message] { @world.server.conversation.messages }

// Rule 9, for every message that's in a row.
fn Audit.find_post(self, message: Message) -> Int {
  @posts.find_where(post => {
    post.device == message.origin.device and post.serial == message.origin.serial
  }) else panic("a message appeared that nobody sent, or that was taken back")
}

// Counts a message's post, edits and deletion, up to a version.
fn Audit.times_changed(self, id: Int, version: Int) -> Int {
  @world.server.conversation.log[..version].count(changed => changed == id)
}

// Rules 1 and 2.
fn Audit.check_rows(edit self, account: Account) {
  var next = 0  // Where the next row should start in the server's messages.
  for row in timeline.rows(account.history) {
    match row {
      :gap(gap) => next += gap.last - gap.first + 1
      :message(message) => {
        expect message.origin == @truth()[next].origin
        next += 1

        // The text can't say how old it is, since an edit may bring back earlier words.
        age = @times_changed(message.id, message.revision.version) - 1
        bodies = @model.bodies(message.id)
        expect bodies[0] == :posted(@posts[@find_post(message)].text)
        expect bodies.get(age) == message.revision.body
        expect age >= (@seen.get((account.device, message.id)) else 0)
        @seen[(account.device, message.id)] = age

        // No change that the phone has caught up to is missing.
        expect age + 1 >= @times_changed(message.id, @model.as_of(account.device))
      }
    }
  }
}

// Rule 3.
fn Audit.check_own_posts(self, account: Account) {
  rows = timeline.rows(account.history)
  for post in @posts.filter(post => owner(post.device) == owner(account.device)) {
    confirmed = rows.count(row => {
      row is :message(message)
        and message.origin.device == post.device
        and message.origin.serial == post.serial
    })

    expect confirmed <= 1
    if post.device != account.device { continue }

    pending = account.outbox.actions().count(action => {
      action.serial == post.serial and action.act == :post(post.text)
    })

    expect confirmed + pending == 1
  }
}

// Rule 4. It rewinds the server's messages to the version that the phone's count is about.
fn Audit.check_unread(self, account: Account) {
  version = @model.as_of(account.device)
  posted = Set.of(@world.server.conversation.log[..version])
  unread = @truth().count(message => {
    posted.has(message.id)
      and not (message.revision.body is :deleted and message.revision.version <= version)
      and message.id > @model.last_read(account.device)
      and owner(message.origin.device) != owner(account.device)
  })

  match account.unread() {
    :exact(count) => expect count == unread
    :minimum(count) => expect count <= unread
  }
}

fn Audit.furthest(self, device: Str) -> Int { @furthest_read.get(owner(device)) else 0 }

// Rule 7.
fn Audit.check_marker(edit self, account: Account) {
  expect (@markers.get(account.device) else 0) <= account.last_read <= @furthest(account.device)
  @markers[account.device] = account.last_read
}

// Brings everything back up, and checks each tick until the phones have caught up. Unlike `heal`,
// which waits for as long as it takes, this fails if they're slow or stuck.
fn Audit.check_recovery(edit self) {
  for fault in Fault.all { expect @take_step(:set_chance(fault, 0)) }
  _ = @take_step(:restart_server)
  for device in @world.nodes.keys() {
    _ = @take_step(:restart_phone(device))
    expect @take_step(:set_online(device, true))
  }

  // A heartbeat and a retry fit in 30 ticks. Each fault that was planned may cost as many again.
  for _ in 0..30 * (1 + @planned_faults) {
    if @model.is_settled() { break }
    expect @take_step(:wait(1))
  }

  expect @model.is_settled()
}

// Rule 6. Heals the network, has everyone scroll to the top, and compares what they all see.
pub fn Audit.finish(edit self) {
  var unhealed = copy self
  unhealed.check_recovery()

  expect @take_step(:heal)
  expect @model.is_settled()
  expect @truth().size == @posts.size
  for message in @truth() {
    expect @model.bodies(message.id).last() == message.revision.body
  }

  for device in @world.nodes.keys() {
    expect @truth().filter(message => message.origin.device == device).map(m => m.origin.serial)
      == @posts.filter(post => post.device == device).map(post => post.serial)

    for _ in 0..@posts.size {
      if @world.nodes[device].phone.account.history.messages.origins.size == @posts.size { break }
      expect @take_step(:gesture(device, :scroll))
    }

    account = @world.nodes[device].phone.account
    expect timeline.rows(account.history) == @truth().map(message => timeline.Row.message(message))
    expect account.outbox.is_empty() and account.unread() is :exact(_)
    expect account.last_read == @furthest(device)
  }
}
