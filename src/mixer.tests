import ./audit { Audit }
import ./player
import ./scenes { by }
import ./script
import ./world { Step }

fn script_for(options: Options) -> List<Text> {
  var world = World.new(), lines = List<Text>()
  mix(options, edit world, (edit played, line) => {
    _ = player.play(edit played, script.parse(line) else panic("a blank line"))
    lines.push(line)
  })

  lines
}

test "a run has every kind of move" {
  lines = script_for(Options { steps: 600 })
  word = each("post", "edit", "delete", "scroll", "jump", "read", "online", "crash", "restart")
  expect lines.any(line => line.starts_with("ann {word}")) and lines.has("server crash")
}

test "each person's devices join in order, and all of them act and fail" {
  lines = script_for(Options { user_count: 2, devices_per_user: 3, steps: 1500 })
  expect lines.filter_map(line => line.strip_prefix("join "))
    == ["ann", "ann/2", "ann/3", "bob", "bob/2", "bob/3"]

  for word in ["post", "edit", "delete", "scroll", "jump", "read", "offline", "crash"] {
    expect ["ann", "ann/2", "bob/3"].all(
      device => lines.any(line => line.starts_with("{device} {word}"))
    )
  }
}

// The mixer numbers its texts, so by itself it never says anything twice.
fn saying_ok(step: Step) -> Step {
  match step {
    :gesture(device, :act(:post(_))) => by(device, :post("ok"))
    :gesture(device, :act(:edit(id, _))) => by(device, :edit(id, "ok"))
    else => step
  }
}

// Audits a long mix on a perfect network, a poor one, a terrible one, and ones that repeat or delay
// every packet.
fn audit_on_each_network(options: Options, repeats_itself: Bool) {
  (lose, repeat, delay) = each((0, 0, 0), (20, 10, 15), (60, 50, 50), (0, 100, 0), (0, 0, 100))
  var audit = Audit.new()
  for line in script_for(Options { ..options, steps: 150, lose, repeat, delay }) {
    match script.parse(line) {
      some(:step(:wait(ticks))) => for _ in 0..ticks { expect audit.take_step(:wait(1)) }
      some(:step(step)) =>
        expect audit.take_step(if repeats_itself { saying_ok(step) } else { step })
      else => {}
    }
  }

  audit.finish()
}

// Generated moves are few, so these runs are the ones that reach many gaps and long outages.
test "the rules hold throughout long runs" {
  set_time_limit(120s)
  repeats_itself = each(false, true)
  seed = if repeats_itself { each(0, 4, 8) } else { each(0..12) }
  options = Options { seed, user_count: 2 + seed % 3, page_size: 1 + seed / 3 }
  audit_on_each_network(options, repeats_itself)
}

test "the rules hold throughout long runs with several devices each" {
  set_time_limit(120s)
  seed = each(0..8)
  (user_count, devices_per_user) = if seed % 2 == 0 { (1, 3) } else { (2, 2) }
  options = Options { seed, user_count, devices_per_user, page_size: 1 + seed / 2 }
  audit_on_each_network(options, repeats_itself: seed % 3 == 0)
}
