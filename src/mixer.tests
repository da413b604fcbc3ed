import ./audit { Audit }
import ./player
import ./script

fn script_for(options: Options) -> List<Text> {
  var world = World.new(), lines = List<Text>()
  mix(options, edit world, (edit played, line) => {
    _ = player.play(edit played, script.parse(line) else panic("a blank line"))
    lines.push(line)
  })

  lines
}

test "a run has every kind of move" {
  lines = script_for(Options { steps: 600 })
  word = each("post", "edit", "delete", "scroll", "jump", "read", "online", "crash", "restart")
  expect lines.any(line => line.starts_with("ann {word}")) and lines.has("server crash")
}

// Generated moves are few, so these runs are the ones that reach many gaps and long outages.
test "the rules hold throughout long runs" {
  set_time_limit(120s)
  (lose, repeat, delay) = each((0, 0, 0), (20, 10, 15), (60, 50, 50), (0, 100, 0), (0, 0, 100))
  seed = each(0..12)
  options = Options {
    seed,
    phones: 2 + seed % 3,
    steps: 150,
    page_size: 1 + seed / 3,
    lose,
    repeat,
    delay,
  }

  var audit = Audit.new()
  for line in script_for(options) {
    match script.parse(line) {
      some(:step(:wait(ticks))) => for _ in 0..ticks { expect audit.take_step(:wait(1)) }
      some(:step(step)) => expect audit.take_step(step)
      else => {}
    }
  }

  audit.finish()
}
