// Plays scenes in a World and looks at the result, for several files of tests.
import ./account { Account }
import ./protocol { Act, Body }
import ./timeline
import ./world { Step, World }

pub fn by(device: Str, act: Act) -> Step { :gesture(device, :act(act)) }

pub fn take_steps(edit world: World, steps: [Step]) {
  for step in steps { world.take_step(step) }
}

// A new world in which these steps have been taken.
pub fn after(steps: [Step]) -> World {
  var world = World.new()
  take_steps(edit world, steps)
  world
}

pub fn account_of(world: World, device: Str) -> read Account { world.nodes[device].phone.account }

// Each row's text, or none for a gap.
pub fn bodies(world: World, device: Str) -> List<Body?> {
  timeline.rows(account_of(world, device).history).map(row => {
    if row is :message(message) { some(message.revision.body) } else { none }
  })
}
