// Carries out a script's commands.
import ./display
import ./script { Command }
import ./world { World }

// Returns the lines that the command prints.
pub fn play(edit world: World, command: Command) -> List<Text> {
  match command {
    :step(step) => world.take_step(step)
    :chatter(name, count) => {
      _ = world.device(name)
      for index in 0..count {
        world.take_step(:gesture(name, :act(:post("chatter {index + 1} of {count}"))))
      }
    }
    :show(names) => return show(world, if names.is_empty() { world.devices.keys() } else { names })
    :note(text) => return ["== {text}", ""]
  }

  []
}

fn show(world: World, names: [Text]) -> List<Text> {
  var lines = List<Text>()
  for name in names {
    match name {
      "server" => lines.append(display.server_lines(world))
      "network" => lines.push(display.network_line(world))
      else => lines.append(display.phone_lines(world.device(name)))
    }

    lines.push("")
  }

  lines
}
