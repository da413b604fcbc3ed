// Carries out a script's commands.
import ./display
import ./script { Command }
import ./world { World }

// Returns the lines that the command prints.
pub fn play(edit world: World, command: Command) -> List<Text> {
  match command {
    :step(step) => world.take_step(step)
    :chatter(device, count) => {
      _ = world.node(device)
      for index in 0..count {
        world.take_step(:gesture(device, :act(:post("chatter {index + 1} of {count}"))))
      }
    }
    :show(targets) =>
      return show(world, if targets.is_empty() { world.nodes.keys() } else { targets })
    :note(text) => return ["== {text}", ""]
  }

  []
}

fn show(world: World, targets: [Text]) -> List<Text> {
  var lines = List<Text>()
  for target in targets {
    match target {
      "server" => lines.append(display.server_lines(world))
      "network" => lines.push(display.network_line(world))
      else => lines.append(display.phone_lines(world.node(target)))
    }

    lines.push("")
  }

  lines
}
