import ./samples { test_key }

test "a large batch has one line for each sampled direction, with exactly its traffic" {
  // One flow makes large figures, and millions make many lines.
  (flows, rate): (wire.FlowCount, sampling.Rate) = each((1, 1), (1 << 24, 2))
  traffic = Traffic { flows, packets_per_second: 1_000_000 }
  sampler = Sampler { key: test_key, rate }

  var expected = Map<Header, (Int, Int)>()
  for ms in 100..120 {
    for packet in traffic.packets("eth0", ms).filter(packet => sampler.keeps(packet.header)) {
      (packets, bytes) = expected.get(packet.header) else (0, 0)
      expected[packet.header] = (packets + 1, bytes + packet.bytes)
    }
  }

  first_number = 1 << 40
  var capture = Capture {
    interface: "eth0",
    traffic,
    sampler,
    next_number: first_number,
    next_ms: 100,
  }

  written = capture.flow_lines(120).lines().map(text => {
    some(:flow(line)) = lines.parse_message(text) else panic("{text} isn't a flow line")
    line
  })

  expect written.map(line => Int(line.number))
    == List.filled_by(expected.size, at => first_number + at)
  expect Map.of(written, line => (line.header, (Int(line.packets), Int(line.bytes)))) == expected
  expect capture.next_number == first_number + written.size and capture.flow_lines(120) == ""
}
