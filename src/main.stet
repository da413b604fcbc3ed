// The command line. Only this file reads or prints.
import cli
import io
import system
import ./mixer
import ./player
import ./printing { printable, stays_on_its_line }
import ./script { Command }
import ./world { World }

// Rule 13, for every line that's printed.
claim before Console.print(text) { stays_on_its_line(text) }

// Simulates phones that hold scattered stretches of one conversation.
type Chat =
  | run(script: cli.File?)  // play a script, from a file or standard input
  | mix(mixer.Options)      // make up a script of posts, edits, deletions and faults, and play it

Chat is cli.Cli

// Why the program stops early.
type Stop { exit_code: u8, message: Text }

// The whole script is read first, so that a mistake in it is reported before anything is printed.
fn read_script(file: cli.File?) -> List<(Int, Command)> {
  contents = io.reader_or_stdin(file?.path()).read_all() catch e {
    fail Stop { exit_code: 2, message: "{e}" }
  }

  text = contents.utf8() else fail Stop { exit_code: 2, message: "the script isn't UTF-8" }
  var commands = List<(Int, Command)>()
  for index, line in text.trim_prefix("\u{feff}").lines() {
    parsed = script.parse(line) catch e {
      fail Stop { exit_code: 2, message: "line {index + 1}: {e.reason}" }
    }

    if parsed is some(command) { commands.push((index + 1, command)) }
  }

  commands
}

fn run_script(file: cli.File?) {
  var world = World.new()
  for (line_number, command) in read_script(file) {
    lines = player.play(edit world, command) catch e {
      fail Stop { exit_code: 1, message: "line {line_number}: {e.reason}" }
    }

    print_lines(lines)
  }
}

fn run_mix(options: mixer.Options) {
  var world = World.new()
  mixer.mix(options, edit world, (edit played, line) => {
    command = script.parse(line) else panic("the mixer wrote a blank line")
    lines = player.play(edit played, command)
    if options.script { Console.print(printable(line)) } else { print_lines(lines) }
  }) catch _ {
    panic("the mixer chose a step that can't be taken")
  }
}

fn print_lines(lines: [Text]) {
  // No line is left out, even if it's the same as the one above.
  claim Console.print.calls.size == lines.size
  claim before Console.print(text) {
    lines.get(Console.print.calls.size) is some(line) and text == printable(line)
  }

  for line in lines { Console.print(printable(line)) }
}

fn main() -> u8 {
  chat = cli.read<Chat>("chat") catch e { return cli.report(e) }
  match chat {
    :run(file) => run_script(file)
    :mix(options) => run_mix(options)
  } catch stop {
    return io.report(stop.exit_code, "chat: {system.unquoted_line(stop.message)}")
  }

  0
}
