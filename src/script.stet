// Reads scripts, which have one command on each line. README.md lists the commands.
import ./network { Fault, Kind, Percent }
import ./protocol { PageSize }
import ./stretches { Id }
import ./world { Step }

pub type Command =
  | step(Step)
  | chatter(device: Text, count: Int)
  | show(targets: List<Text>)  // Devices, "server" or "network". With none, it shows every phone.
  | note(Text)

pub data BadLine { reason: Text }

// A line that starts with any other word is about the device of that name.
const keywords: List<Text> = [
  "join", "show", "note", "wait", "heal", "seed", "page-size", "chance", "lose", "repeat", "delay",
  "server", "network",
]

// Returns none for a blank line or a comment.
pub fn parse(line: Str) -> Command? {
  words = line.words().list()
  if words.is_empty() or words[0].starts_with("#") { return none }
  match words {
    ["show", ..] => :show(words[1..].map(word => Text(word)))
    ["note", ..] => :note(text_after(line, 1))
    [device, "chatter", count] if not keywords.has(device) => :chatter(device, parse_count(count))
    [device, ..] if not keywords.has(device) => :step(parse_device_step(device, words[1..], line))
    else => :step(parse_world_step(words))
  }
}

fn parse_world_step(words: [Str]) -> Step {
  match words {
    ["join", device] => {
      if keywords.has(device) or device.starts_with("#") { bad("{device} can't be a user's name") }
      parts = device.split('/').list()
      if parts.size > 2 or parts.has("") { bad("expected NAME or NAME/DEVICE, not {device}") }
      :join(device)
    }
    ["server", "crash"] => :crash_server
    ["server", "restart"] => :restart_server
    ["wait", ticks] => :wait(parse_count(ticks))
    ["heal"] => :heal
    ["seed", seed] => :set_seed(seed.to_int() else bad("expected a whole number, not {seed}"))
    ["page-size", size] => {
      :set_page_size(PageSize.of(parse_count(size)) else bad("a page has at least 1 message"))
    }
    ["chance", fault, percent] => :set_chance(
      Fault.from_name(fault) else bad("expected lose, repeat or delay, not {fault}"),
      Percent.of(parse_count(percent)) else bad("a chance is from 0 to 100"),
    )
    [word, device, kind] if Fault.from_name(word) is some(fault) => {
      :plan_fault(fault, device, parse_kind(kind))
    }
    else => bad("expected {usage(words[0])}")
  }
}

table usage(keyword: Str) -> Str {
  "join"      => "join NAME"
  "wait"      => "wait TICKS"
  "heal"      => "nothing after heal"
  "seed"      => "seed NUMBER"
  "page-size" => "page-size NUMBER"
  "chance"    => "chance FAULT PERCENT"
  "server"    => "server crash or server restart"
  "network"   => "show network"
  else        => "a fault, a name and a kind of packet, as in: lose ann ack"
}

fn parse_device_step(device: Str, words: [Str], line: Str) -> Step {
  match words {
    ["post", _, ..] => :gesture(device, :act(:post(text_after(line, 2))))
    ["edit", id, _, ..] => :gesture(device, :act(:edit(parse_id(id), text_after(line, 3))))
    ["delete", id] => :gesture(device, :act(:delete(parse_id(id))))
    ["unsend"] => :gesture(device, :unsend)
    ["scroll"] => :gesture(device, :scroll)
    ["jump", id] => :gesture(device, :jump(parse_id(id)))
    ["read"] => :gesture(device, :mark_read)
    ["online"] => :set_online(device, true)
    ["offline"] => :set_online(device, false)
    ["crash"] => :crash_phone(device)
    ["restart"] => :restart_phone(device)
    else => bad(
      "after {device}, expected post TEXT, chatter COUNT, edit #N TEXT, delete #N, unsend, scroll, "
        + "jump #N, read, offline, online, crash or restart"
    )
  }
}

// Returns what follows a line's first few words, with the spaces inside it kept.
fn text_after(line: Str, word_count: Int) -> Str {
  var rest = line.trim()
  for word in line.words().list()[..word_count] { rest = rest[word.size..].trim_start() }
  rest
}

fn parse_count(word: Str) -> Int {
  claim if succeeds { result >= 0 }

  count = word.to_int() else bad("expected a whole number, not {word}")
  if count < 0 { bad("expected 0 or more, not {word}") }
  count
}

fn parse_kind(word: Str) -> Kind {
  kinds = Kind.all.map(kind => kind.name).join(", ")
  Kind.from_name(word) else bad("expected one of {kinds}, not {word}")
}

fn parse_id(word: Str) -> Id {
  Id.of(parse_count(word.trim_prefix("#"))) else bad("messages are numbered from 1")
}

fn bad(reason: Str) -> never { fail BadLine { reason } }
