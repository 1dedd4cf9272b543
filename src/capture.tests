import system { FakeStdin, FakeStdout }
import ./samples { test_key, test_key_hex }

test "a large batch has one line for each sampled direction, with exactly its traffic" {
  // One flow makes large figures, and millions make many lines.
  (flows, rate): (wire.FlowCount, sampling.Rate) = each((1, 1), (1 << 24, 2))
  traffic = Traffic { flows, packets_per_second: 1_000_000 }
  sampler = Sampler { key: test_key, rate }

  var expected = Map<Header, (Int, Int)>()
  for ms in 100..120 {
    for packet in traffic.packets("eth0", ms).filter(packet => sampler.keeps(packet.header)) {
      (packets, bytes) = expected.get(packet.header) else (0, 0)
      expected[packet.header] = (packets + 1, bytes + packet.bytes)
    }
  }

  first_number = 1 << 40
  var capture = Capture {
    interface: "eth0",
    traffic,
    sampler,
    next_number: first_number,
    next_ms: 100,
  }

  written = capture.flow_lines(120).lines().map(text => {
    some(:flow(line)) = lines.parse_message(text) else panic("{text} isn't a flow line")
    line
  })

  expect written.map(line => Int(line.number))
    == List.filled_by(expected.size, at => first_number + at)
  expect Map.of(written, line => (line.header, (Int(line.packets), Int(line.bytes)))) == expected
  expect capture.next_number == first_number + written.size and capture.flow_lines(120) == ""
}

// A clock on which a given time passes before each read, as when the child loses its core there.
// Like the real ones, its two readings are rounded down to microseconds, and don't tick together.
shared type LurchingClock { pauses_ns: Deque<Int>, elapsed_ns: Int = 0 }

fn LurchingClock.read(edit self, offset_ns: Int) -> Duration {
  @elapsed_ns += @pauses_ns.pop_front() else 0
  1us * ((@elapsed_ns + offset_ns) / 1000)
}

LurchingClock is Clock {
  fn now(edit self) -> Moment { Moment.epoch() + @read(0) }
  fn monotonic(edit self) -> MonotonicTime { MonotonicTime.distant_past() + @read(500) }
  fn monotonic_micros(edit self) -> Int { @read(500).micros() }
}

// Runs a child for one batch, on one packet a millisecond. Returns how many packets it wrote, and
// how many milliseconds it confirmed.
fn written_and_confirmed(pauses_ns: [Int]) -> (Int, Int) {
  var output = FakeStdout.new()
  with Clock = LurchingClock { pauses_ns: Deque.of(pauses_ns) },
      Stdin = FakeStdin.new("setup {test_key_hex} 1 1\n"),
      Stdout = edit output {
    traffic = Traffic { flows: 1, packets_per_second: 1000 }
    expect run("eth0", Simulation { traffic, crash_every: none }) == 0
  }

  messages = output.out.utf8_lossy().lines().filter_map(line => lines.parse_message(line))
  [:ready(start), .., :until(end)] = messages else panic("the child wrote no whole batch")
  packets = messages.sum(message => if message is :flow(line) { line.packets } else { 0 })
  (packets, (end - start).ms())
}

test "a child that loses its core as it starts still writes all that it confirms" {
  (packets, confirmed_ms) = written_and_confirmed([0, 5_000_000, 0, 200_000_000])
  expect confirmed_ms >= 200 and packets == confirmed_ms
}

test "a child writes all that it confirms, whatever time passes between its reads of the clocks" {
  // These reach either side of a tick of each clock, and of a millisecond.
  choices = [0, 300, 600, 999_400, 5_000_000, 2_000_000_000]

  // It reads the clocks three times as it starts, and three times for its batch.
  first_read = each(0, 2)
  pauses_ns = List.filled(first_read, 0) + List.filled_by(4, _ => choices[each(0..choices.size)])
  (packets, confirmed_ms) = written_and_confirmed(pauses_ns)

  // Nor does it write more, or take a pause for a jump of the clock.
  expect packets == confirmed_ms and packets <= pauses_ns.sum().ceil_div(1_000_000) + 1
}
