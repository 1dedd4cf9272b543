import ./samples { key_of, tcp, test_key, test_key_hex }

// Returns the client ports below `count` whose connections to the server are sampled.
fn sampled_ports(sampler: Sampler, client: Str, server: Str, count: u16) -> List<u16> {
  var ports = List<u16>()
  for port in 0..count {
    if sampler.keeps(tcp("{server}:443", "{client}:{port}")) { ports.push(port) }
  }

  ports
}

test "the decisions match those of another implementation of SipHash-2-4" {
  sampler = Sampler { key: test_key, rate: 8 }
  expect sampled_ports(sampler, "10.0.0.1", "192.0.2.1", 40) == [0, 16, 20, 27, 28, 32]
  expect sampled_ports(sampler, "[2001:db8::1]", "[2001:db8::2]", 40) == [32]
}

test "about one flow in the rate is sampled, and another key picks others" {
  ours = sampled_ports(Sampler { key: test_key, rate: 10 }, "10.0.0.1", "192.0.2.1", 10_000)
  theirs =
    sampled_ports(Sampler { key: key_of([7; 16]), rate: 10 }, "10.0.0.1", "192.0.2.1", 10_000)
  expect 900 < ours.size < 1100 and 900 < theirs.size < 1100
  expect 60 < ours.count(port => theirs.has(port)) < 140
}

test "every bit of the key affects which flows are sampled" {
  usual = sampled_ports(Sampler { key: key_of([0; 16]), rate: 2 }, "10.0.0.1", "192.0.2.1", 64)
  for bit in 0..128 {
    var bytes: [u8; 16] = [0; 16]
    bytes[bit / 8] = u8(1 << (bit % 8))
    sampler = Sampler { key: key_of(bytes), rate: 2 }
    expect sampled_ports(sampler, "10.0.0.1", "192.0.2.1", 64) != usual
  }
}

test "a key is exactly 32 hex digits" {
  expect key_from_hex(test_key_hex) == test_key
  for digits in ["", "0001", "{test_key_hex}00", test_key_hex.replace("f", "g")] {
    expect key_from_hex(digits) is none
  }
}

test "a key's word never changes, or old histories would be refused" {
  expect test_key.word() == "cac2c7bc"
}

test "every bit of the key affects its word" {
  var words = Set.of([key_of([0; 16]).word()])
  for bit in 0..128 {
    var bytes: [u8; 16] = [0; 16]
    bytes[bit / 8] = u8(1 << (bit % 8))
    words.add(key_of(bytes).word())
  }

  expect words.size == 129 and words.all(word => word.size == 8)
}
