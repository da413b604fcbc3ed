fn packet(device: Str) -> Packet { Packet { device, payload: :to_server(:send([])) } }

// Whose packets have arrived by `now`, in order.
fn Network.arrivals(edit self, now: Tick) -> List<Text> {
  var devices = List<Text>()
  while @next_arrival(now) is some(arrived) { devices.push(arrived.device) }
  devices
}

test "a healthy network delivers at once and in order" {
  var network = Network.new()
  for device in ["c", "a", "b"] { network.send(1, packet(device)) }
  expect network.arrivals(1) == ["c", "a", "b"]
}

test "a planned fault strikes one packet, of the device and the kind that it names" {
  var network = Network.new()
  network.plan(:lose, "lost", :send)
  network.plan(:repeat, "twice", :send)
  network.plan(:delay, "late", :send)
  network.plan(:lose, "fine", :page)
  for device in ["lost", "twice", "late", "fine", "late"] { network.send(1, packet(device)) }
  expect network.arrivals(late_ticks) == ["twice", "fine", "late"]
  expect network.arrivals(1 + late_ticks) == ["twice", "late"]
  expect network.is_empty()
}

test "faults strike by chance until the network heals" {
  var network = Network.new()
  network.set_chance(:lose, 25)
  for _ in 0..1000 { network.send(1, packet("a")) }
  lost = network.times_struck(:lose)
  expect 200 < lost < 300 and network.arrivals(1).size == 1000 - lost

  network.heal()
  for _ in 0..100 { network.send(2, packet("a")) }
  expect network.arrivals(2).size == 100
}
