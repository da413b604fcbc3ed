test "text keeps its inner spaces, and may look like a command or a comment" {
  expect parse(" ann \t post  a  #b ") == :step(:gesture("ann", :act(:post("a  #b"))))
  expect parse("ann edit #12 edit 3") == :step(:gesture("ann", :act(:edit(12, "edit 3"))))
  expect parse("note ann post") == :note("ann post")
  expect parse("# ann post") is none and parse("  ") is none
}

test "commands about the whole simulation" {
  expect parse("lose ann ack") == :step(:plan_fault(:lose, "ann", :ack))
  expect parse("chance delay 100") == :step(:set_chance(:delay, 100))
  expect parse("show ann server") == :show(["ann", "server"])
  expect parse("ann chatter 3") == :chatter("ann", 3)
  expect parse("join chatter") == :step(:join("chatter"))
}

test "mistakes are refused" {
  line = each(
    "ann",
    "ann post",
    "ann edit 1",
    "ann delete 0",
    "ann jump x",
    "ann scroll 2",
    "ann unsend 1",
    "ann chatter -1",
    "join",
    "join server",
    "join #1",
    "join ann/work/laptop",
    "join ann//laptop",
    "join ann/",
    "join /laptop",
    "join /",
    "wait -1",
    "wait 99999999999999999999",
    "page-size 0",
    "chance lose 101",
    "chance drop 1",
    "lose ann",
    "lose ann letter",
    "server post hi",
    "network",
  )

  expect parse(line) fails BadLine { .. }
}

test "no line makes the parser panic" (words: List<Text>) {
  _ = parse(words.join(" ")) catch BadLine(_) { none }
}
