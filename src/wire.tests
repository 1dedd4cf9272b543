fn one_second(traffic: Traffic, interface: Str) -> List<Packet> {
  var packets = List<Packet>()
  for ms in 250..1250 { packets.append(traffic.packets(interface, ms)) }
  packets
}

test "any whole second has the number of packets that was asked for" {
  rate = each(0, 1, 999, 2500)
  expect one_second(Traffic { flows: 1 << 24, packets_per_second: rate }, "eth0").size == rate
}

test "interfaces see different packets of the same flows, in both directions" {
  traffic = Traffic { flows: 20, packets_per_second: 1000 }
  first = one_second(traffic, "eth0")
  second = one_second(traffic, "eth1")
  headers = Set.of(first.map(packet => packet.header))
  expect first != second and first == one_second(traffic, "eth0")
  expect headers == Set.of(second.map(packet => packet.header))
  expect headers.size == 40 and Set.of(headers.map(header => header.flow())).size == 20
}
