// Makes up a script that mixes posts, edits and deletions with scrolling, outages and crashes.
// It writes ordinary script lines, so any run can be printed, changed and played again.
import cli
import random
import ./network { Percent }
import ./protocol { PageSize }
import ./world { World, default_page_size }

pub type UserCount = Int where it >= 1, "must be at least 1"
pub type DeviceCount = Int where it >= 1, "must be at least 1"
pub type Steps = Int where it >= 0, "can't be negative"

pub data Options {
  seed: Int = 1,                            // the same seed gives the same run
  user_count: UserCount = 3,                // how many people chat
  devices_per_user: DeviceCount = 1,        // how many devices each of them has
  steps: Steps = 80,                        // how many things happen
  page_size: PageSize = default_page_size,  // messages in a page
  lose: Percent = 20,                       // percent of packets that are lost
  repeat: Percent = 10,                     // percent of the rest that arrive twice
  delay: Percent = 15,                      // percent of the rest that arrive late
  heal: Bool = false,                       // then end the faults, and scroll through every gap
  script: Bool = false,                     // print the script instead of its timelines
}

pub Options is cli.Cli { user_count as "--phones", devices_per_user as "--devices" }

const user_names: List<Text> = ["ann", "bob", "cy", "dee", "eve", "fay", "gus", "hal"]

const phrases: List<Text> = [
  "Lunch at noon?",
  "On my way",
  "Who has the keys?",
  "Running late",
  "Sounds good",
  "Call me",
  "It's raining again",
  "The train is canceled",
  "Bring a coat",
  "Meet at the bridge",
]

table Move     | weight: F64 {
  post         | 40.0
  edit         | 12.0
  delete       | 6.0
  scroll       | 3.0
  jump         | 3.0
  mark_read    | 2.0
  go_offline   | 9.0
  crash        | 3.0
  crash_server | 1.0
  wait         | 12.0
}

// Passes each line of the script to `play`, which has to carry it out in the World. A line is only
// chosen once those before it have been played, so that it's one that the user could really do.
pub fn mix<E>(options: Options, edit world: World, play: fn(edit World, Str) fails E) {
  users = List.filled_by(options.user_count, index => {
    if index < user_names.size { user_names[index] } else { "user{index + 1}" }
  })

  devices = users.flat_map(user => devices_of(user, options.devices_per_user))

  play(edit world, "seed {options.seed}")
  play(edit world, "page-size {options.page_size}")
  play(edit world, "chance lose {options.lose}")
  play(edit world, "chance repeat {options.repeat}")
  play(edit world, "chance delay {options.delay}")
  for device in devices { play(edit world, "join {device}") }

  // This isn't the network's stream of numbers, so that a replay gives the network the same ones.
  var rng = random.stream(options.seed, 1)
  for step in 0..options.steps {
    device = devices[rng.below(devices.size)]
    line = recovery(edit rng, world, device)
      else next_move(edit rng, world, options.devices_per_user, device, step + 1)
    play(edit world, line)
  }

  play(edit world, "show")
  if options.heal {
    play(edit world, "note The network heals, and everyone scrolls to the top")
    play(edit world, "heal")
    for device in devices {
      while has_gap(world, device) { play(edit world, "{device} scroll") }
    }

    play(edit world, "show")
  }

  play(edit world, "show network")
}

fn devices_of(user: Str, count: DeviceCount) -> List<Text> {
  List.filled_by(count, index => if index == 0 { Text(user) } else { "{user}/{index + 1}" })
}

// Sometimes brings back whatever is down. Until then, a crashed phone can't do anything.
fn recovery(edit rng: random.Rng, world: World, device: Str) -> Text? {
  node = world.nodes[device]
  if not world.is_server_running and rng.chance(0.3) { return "server restart" }
  if not node.is_running {
    return if rng.chance(0.6) { "{device} restart" } else { "wait 1" }
  }

  if not node.is_online and rng.chance(0.2) { return "{device} online" }
  none
}

// Texts end with the step's number, so that a reader can tell them apart.
fn next_move(
  edit rng: random.Rng,
  world: World,
  devices_per_user: DeviceCount,
  device: Str,
  step: Int,
) -> Text {
  text = "{phrases[rng.below(phrases.size)]} ({step})"
  newest = world.nodes[device].phone.account.history.latest.newest
  move =
    Move.all[rng.weighted(Move.all.map(each_move => each_move.weight)) else panic("no weights")]
  match move {
    :edit if choose_amendable(edit rng, world, devices_per_user) is some((editor, id)) =>
      "{editor} edit #{id} {text}"
    :delete if choose_amendable(edit rng, world, devices_per_user) is some((editor, id)) =>
      "{editor} delete #{id}"
    :jump if newest > 0 => "{device} jump #{rng.between(1, newest)}"
    :crash_server if world.is_server_running => "server crash"
    :post | :edit | :delete => "{device} post {text}"
    :scroll | :jump => "{device} scroll"
    :mark_read => "{device} read"
    :go_offline => "{device} offline"
    :crash => "{device} crash"
    :wait | :crash_server => "wait {rng.between(1, 8)}"
  }
}

// Picks a message, and returns one of its author's devices that could amend it now, and its
// number.
fn choose_amendable(
  edit rng: random.Rng,
  world: World,
  devices_per_user: DeviceCount,
) -> (Text, Int)? {
  message = try rng.choice(world.server.conversation.messages)
  editors = devices_of(message.origin.author(), devices_per_user).filter(device => {
    node = world.nodes[device]
    node.is_running and node.phone.account.refusal_to_amend(message.id) is none
  })

  // `rng.choice` would use up a number even with one editor, and shift every draw after it. Drawing
  // none here keeps each seed's run as it was when everyone had just one device.
  if editors.size == 1 { return (editors[0], message.id) }
  (try rng.choice(editors), message.id)
}

fn has_gap(world: World, device: Str) -> Bool {
  history = world.nodes[device].phone.account.history
  history.messages.stretches.newest_gap(history.latest.newest) is not none
}
