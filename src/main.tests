// These tests run the real main on a simulated machine.
import server/scenarios { CommandResult, run_command }

fn with_tool(scene: fn()) {
  scenarios.run(main, autostart: false, files: [("hello", "join ann\nann post hi\nshow\n")], scene)
}

fn stopped(exit_code: u8, message: Str) -> CommandResult {
  CommandResult { exit_code, stderr: "chat: {message}\n" }
}

test "a script comes from a file or from standard input" with scenarios {
  shown = CommandResult { stdout: "ann: 0 unread (exact), as of change 1\n  #1 ann: hi\n\n" }
  with_tool(() => {
    expect run_command("run hello") == shown
    expect run_command("run", input: "\u{feff}join ann\r\n\r\nann post hi\r\nshow ann") == shown
    expect run_command("run", input: "") == CommandResult {}
  })
}

test "a script that can't be read prints nothing, and exits with 2" with scenarios {
  with_tool(() => {
    expect run_command("run x") == stopped(2, "\"x\": no such file or folder")
    expect run_command("run", input: "note hi\n\nwait soon")
      == stopped(2, "line 3: expected a whole number, not soon")
    expect run_command("run", input: "join ann\nshow\njoin ann/work/laptop\n")
      == stopped(2, "line 3: expected NAME or NAME/DEVICE, not ann/work/laptop")
    expect run_command("run", input: "join ann\nann post Hello\nshow\nann unsend #1\n") == stopped(
      2,
      "line 4: after ann, expected post TEXT, chatter COUNT, edit #N TEXT, delete #N, unsend, "
        + "scroll, jump #N, read, offline, online, crash or restart",
    )
  })
}

test "a step that's impossible exits with 1" with scenarios {
  (script, message) = each(
    ("cy post hi", "line 4: cy hasn't joined"),
    ("cy chatter 0", "line 4: cy hasn't joined"),
    ("show ann cy", "line 4: cy hasn't joined"),
    ("lose cy ack", "line 4: cy hasn't joined"),
    ("join ann", "line 4: ann has already joined"),
    ("join cy/laptop", "line 4: cy hasn't joined"),
    ("ann/laptop post hi", "line 4: ann/laptop hasn't joined"),
    ("join ann/laptop\njoin ann/laptop", "line 5: ann/laptop has already joined"),
    ("join bob/ann\nbob/ann edit #1 ours", "line 5: that message is someone else's"),
    ("bob delete #1", "line 4: that message is someone else's"),
    ("bob jump #2", "line 4: bob's phone hasn't heard of message 2"),
    ("bob restart", "line 4: bob's phone hasn't crashed"),
    ("bob crash\nbob read", "line 5: bob's phone has crashed"),
    ("ann unsend", "line 4: no message is pending on this phone"),
    ("ann offline\nann post Oops\nann crash\nann unsend", "line 7: ann's phone has crashed"),
    (
      "lose ann ack\nann post Oops\nann unsend",
      "line 6: that message has already left this phone, so others may see it",
    ),
    ("server crash\nserver crash", "line 5: the server has already crashed"),
  )

  with_tool(() => {
    expect run_command("run", input: "join ann\njoin bob\nann post hi\n{script}")
      == stopped(1, message)
  })
}

test "neither an edit nor another device's message can be taken back" with scenarios {
  script = "join ann\njoin ann/laptop\nann post Hello\nann offline\nann/laptop offline\n"
    + "ann/laptop post From the laptop\nann edit #1 Hello again\nshow ann\nann unsend\nshow\n"
  with_tool(() => {
    expect run_command("run", input: script) == CommandResult {
      ..stopped(1, "line 9: no message is pending on this phone"),
      stdout: "ann (offline): 0 unread (exact), as of change 1\n  #1 ann: Hello\n"
        + "  --- not yet confirmed ---\n  editing #1\n\n",
    }
  })
}

test "a message can't be amended behind its pending deletion, sent or not" with scenarios {
  (deletion, line_number) = each(
    ("ann offline\nann delete #1", 6),
    ("lose ann ack\nann delete #1\nann offline\nann crash\nann restart", 9),
  )

  amendment = each("edit #1 no, keep it", "delete #1")
  script = "join ann\nann post typo\n{deletion}\nshow ann\nann {amendment}\nheal\nshow ann\n"
  with_tool(() => {
    expect run_command("run", input: script) == CommandResult {
      ..stopped(1, "line {line_number}: that message is already being deleted"),
      stdout: "ann (offline): 0 unread (exact), as of change 1\n  #1 ann: typo\n"
        + "  --- not yet confirmed ---\n  deleting #1\n\n",
    }
  })
}

test "a script from another system runs as written, up to a refused step" with scenarios {
  script = "\u{feff}# Saved on another system\r\njoin ann\r\njoin bob\r\n\r\n"
    + "  ann post   two  spaces # and no comment  \r\nann edit 1 edit 2\r\n"
    + "ann post   two  spaces # and no comment  \r\nshow bob\r\nbob delete #1\r\nshow bob\r\n"
  with_tool(() => {
    scenarios.write_file("day.chat", script)
    expect run_command("run day.chat") == CommandResult {
      ..stopped(1, "line 9: that message is someone else's"),
      stdout: "bob: 2 unread (exact), as of change 3\n  #1 ann (edited): edit 2\n"
        + "  #2 ann: two  spaces # and no comment\n\n",
    }
  })
}

test "a gap that ends a timeline is printed" with scenarios {
  script = "join ann\njoin bob\nann post a\nlose bob push\nann post b\nann edit #1 c\nshow bob"
  with_tool(() => {
    expect run_command("run", input: script).stdout.lines() == [
      "bob: 1 unread (minimum), as of change 1",
      "  #1 ann (edited): c",
      "  ~~~ gap: #2 not fetched ~~~",
      "",
    ]
  })
}

test "a marker that's pushed past a missed post shows that post as a gap" with scenarios {
  script =
    "join ann\njoin ann/laptop\njoin bob\nlose ann push\nbob post a\nann/laptop read\nshow ann"
  with_tool(() => {
    expect run_command("run", input: script).stdout.lines()
      == ["ann: 0 unread (minimum) after #1, as of change 0", "  ~~~ gap: #1 not fetched ~~~", ""]
  })
}

test "the same words sent twice are printed twice, pending or confirmed" with scenarios {
  script = "join ann\nann offline\nann post ok\nann post ok\nshow\nann online\nshow"
  with_tool(() => {
    expect run_command("run", input: script).stdout.lines() == [
      "ann (offline): 0 unread (exact), as of change 0",
      "  --- not yet confirmed ---",
      "  ann: ok",
      "  ann: ok",
      "",
      "ann: 0 unread (exact), as of change 2",
      "  #1 ann: ok",
      "  #2 ann: ok",
      "",
    ]
  })
}

test "a message can't send commands to the terminal" with scenarios {
  with_tool(() => {
    shown = run_command("run", input: "join ann\nann post a\u{1b}[2J\rb\nshow").stdout
    expect shown.contains("#1 ann: a") and not shown.has('\u{1b}') and not shown.has('\r')
  })
}

test "tabs and direction marks are printed as written, on every kind of line" with scenarios {
  (hebrew, arabic) = ("שלום!\u{200f}", "شاي\u{61c} 2.75")
  script = "join ann\njoin ann/laptop\nann post Tea\t2.50\nann post {hebrew}\nann offline\n"
    + "ann edit #1 Tea\t3.00\nann/laptop edit #1 {arabic}\nann post C++\u{200e} at ten\n"
    + "show ann\nann online\nnote One\ttwo\nshow ann server\n"
  messages = "  #1 ann (edited): {arabic}\n  #2 ann: {hebrew}\n  #3 ann: C++\u{200e} at ten\n"
  with_tool(() => {
    expect run_command("run", input: script) == CommandResult {
      stdout: "ann (offline): 0 unread (exact), as of change 2\n  #1 ann: Tea\t2.50\n"
        + "  #2 ann: {hebrew}\n  --- not yet confirmed ---\n  editing #1\n"
        + "  ann: C++\u{200e} at ten\n\n== One\ttwo\n\n"
        + "ann: 0 unread (exact), as of change 4\n{messages}"
        + "  ! edit of #1 turned down: Tea\t3.00\n\n"
        + "server: 3 messages, as of change 4\n{messages}\n",
    }
  })
}

test "escapes, line separators, overrides and isolates are replaced beside them" with scenarios {
  text = "a\tb \u{1b}[2J c\u{7}d \u{202e}e\u{202c} \u{2067}f\u{2069} g\u{2028}h \u{200f}i"
  shown = "a\tb \u{fffd}[2J c\u{fffd}d \u{fffd}e\u{fffd} \u{fffd}f\u{fffd} g\u{fffd}h \u{200f}i"
  with_tool(() => {
    expect run_command("run", input: "join ann\nann post {text}\nshow ann\n")
      == CommandResult { stdout: "ann: 0 unread (exact), as of change 1\n  #1 ann: {shown}\n\n" }
  })
}

// Controls but for the tab, line and paragraph separators, direction embeddings, overrides and
// isolates, and the private code points that stand for a file name's invalid bytes.
fn must_be_replaced(code: Int) -> Bool {
  code is 0..=8 | 0xa..=0x1f | 0x7f..=0x9f | 0x2028..=0x202e | 0x2066..=0x2069 | 0x10fe80..=0x10feff
}

test "every character is printed as written, unless it could disturb the screen" with scenarios {
  block = each(0..17)
  var text = "", shown = ""
  for code in block * 0x10000..(block + 1) * 0x10000 {
    character = Char.of(u32(code)) else continue
    if character == '\n' { continue }  // It would end the script's line.
    text.push_char(character)
    shown.push_char(if must_be_replaced(code) { '\u{fffd}' } else { character })
  }

  with_tool(() => {
    expect run_command("run", input: "join ann\nann post <{text}>\nshow").stdout
      == "ann: 0 unread (exact), as of change 1\n  #1 ann: <{shown}>\n\n"
  })
}

test "an error message escapes a direction mark" with scenarios {
  with_tool(() => {
    expect run_command("run", input: "cy\u{200f} read")
      == stopped(1, "line 1: cy\\xe2\\x80\\x8f hasn't joined")
  })
}

test "a mix's script replays to the same output" with scenarios {
  arguments = "mix --seed {each(1, 2)} --phones {each(1, 9)} --devices {each(1, 2)} --heal"
  with_tool(() => {
    mixed = run_command(arguments)
    expect mixed.exit_code == 0 and mixed.stdout.contains("unread (exact)")
    expect run_command("run", input: run_command("{arguments} --script").stdout) == mixed
  })
}

test "a mix ends even if every packet is lost" with scenarios {
  with_tool(() => {
    expect not run_command("mix --lose 100").stdout.contains("#1 ")
    expect run_command("mix --lose 100 --heal").stdout.contains("#1 ")
  })
}

test "an option that's out of range exits with 2" with scenarios {
  (option, value, rule) = each(
    ("--lose", 101, "must be from 0 to 100"),
    ("--phones", 0, "must be at least 1"),
    ("--devices", 0, "must be at least 1"),
    ("--page-size", 0, "must be at least 1"),
    ("--steps", -1, "can't be negative"),
  )

  with_tool(() => {
    expect run_command("mix {option} {value}") == stopped(2, "{option}: {rule} (see --help)")
  })
}
