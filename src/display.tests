import ./scenes { after, by }

test "a timeline marks gaps, amendments and what's pending" {
  world = after([
    :set_page_size(2),
    :join("ann"),
    by("ann", :post("one")),
    by("ann", :post("two")),
    by("ann", :post("three")),
    by("ann", :post("four")),
    :join("bob"),
    by("ann", :delete(1)),
    by("ann", :edit(3, "3")),
    by("ann", :delete(4)),
    by("bob", :post("five")),
    :set_online("bob", false),
    by("bob", :post("six")),
    by("bob", :edit(5, "5")),
    by("bob", :delete(5)),
  ])

  expect phone_lines(world.nodes["bob"]) == [
    "bob (offline): 1 unread (minimum), as of change 8",
    "  ~~~ gap: #1 to #2 not fetched, 1 change waiting ~~~",
    "  #3 ann (edited): 3",
    "  #4 ann (deleted)",
    "  #5 bob: five",
    "  --- not yet confirmed ---",
    "  bob: six",
    "  editing #5",
    "  deleting #5",
  ]
}

test "headings say who has crashed, and how far the user has read" {
  world = after([
    :join("ann"),
    by("ann", :post("one")),
    :gesture("ann", :mark_read),
    :crash_phone("ann"),
    :crash_server,
  ])

  expect phone_lines(world.nodes["ann"])[0]
    == "ann (crashed): 0 unread (exact) after #1, as of change 1"
  expect server_lines(world) == ["server (crashed): 1 message, as of change 1", "  #1 ann: one"]
  expect network_line(world)
    == "network at tick 5: 6 packets sent, 0 lost, 0 repeated, 0 delayed, 2 crashes"
}
