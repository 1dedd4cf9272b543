// The simulated capture child. It samples one interface's traffic, and writes it as flow lines.
import error
import io
import tasks
import ./clocks { ClockReading }
import ./flow { Header }
import ./lines { Count, FlowLine, LineNumber, Message }
import ./sampling { Sampler }
import ./wire { Packet, Traffic }

const batch_interval = 200ms
const crash_exit_code: u8 = 70

pub type CrashInterval = Duration where it >= 1ms

pub data Simulation { traffic: Traffic, crash_every: CrashInterval? }

data Tally { packets: Count = 0, bytes: Count = 0 }

type Capture {
  interface: Text,
  traffic: Traffic,
  sampler: Sampler,
  next_number: LineNumber,
  next_ms: Int,  // The first millisecond whose packets haven't been written.
}

// Runs until standard input is closed, or until the simulated crash, and returns the exit code.
pub fn run(interface: Str, simulation: Simulation) -> u8 {
  // It samples by the key and the rate that it was sent.
  claim before Sampler.keeps(sampler, _) {
    last lines.parse_setup returned some(setup) and sampler == setup.sampler
  }

  // It only confirms a time without a warning if it has just found that the clock didn't jump.
  claim before Message.line(message) {
    if message is :until(time) {
      last ClockReading.jump_since(reading, _) returned none and reading.now == time
    }
  }

  setup_line = io.read_stdin_line(lines.max_line_bytes) else fail error.other("no setup line")
  setup = lines.parse_setup(setup_line) else fail error.other("the setup line is malformed")

  start = clocks.read_clocks()
  lifetime = draw_lifetime(simulation.crash_every)
  var capture = Capture {
    interface,
    traffic: simulation.traffic,
    sampler: setup.sampler,
    next_number: setup.first_number,
    next_ms: start.now.ms(),
  }

  io.write_stdout(Message.ready(start.now).line())
  var confirmed = start, all_jumps = 0s
  loop {
    is_last = wait_for_stop(batch_interval)
    reading = clocks.read_clocks()
    jump = reading.jump_since(confirmed)
    confirmed = reading

    // The traffic ignores jumps, so that one of hours or years neither invents any nor loses any.
    if jump is some(size) { all_jumps += size }
    end: Message = if jump is none { :until(reading.now) } else { :jumped(reading.now) }
    batch = capture.flow_lines((reading.now - all_jumps).ms()) + end.line()
    if reading.after - start.after >= lifetime {
      // A crash can cut the output anywhere, even in the middle of a number.
      io.write_stdout(batch.bytes[..Random.below(batch.size)])
      return crash_exit_code
    }

    io.write_stdout(batch)
    if is_last { return 0 }
  }
}

fn draw_lifetime(average: CrashInterval?) -> Duration {
  interval = average else return forever
  Duration.from_ms(Random.below((interval * 2).ms()))
}

// Returns true if standard input ends within that time.
fn wait_for_stop(time: Duration) -> Bool {
  match tasks.limit_waits(time, () => Stdin.read(lines.max_line_bytes)) {
    :closed => true
    :timed_out => false
    :ok(_) => fail error.other("there's more input after the setup line")
    :canceled | :failed(_) | :malformed => fail error.other("standard input can't be read")
  }
}

// Returns a line for each direction of each sampled flow that had traffic before `end_ms`.
fn Capture.flow_lines(edit self, end_ms: Int) -> Text {
  var tallies = Map<Header, Tally>()
  for ms in @next_ms..end_ms {
    tally_sampled(edit tallies, @sampler, @traffic.packets(@interface, ms))
  }

  @next_ms = max(@next_ms, end_ms)  // The clock may have been set back a little.
  var text = ""
  for header, tally in tallies {
    line = FlowLine { number: @next_number, header, packets: tally.packets, bytes: tally.bytes }
    text.add(Message.flow(line).line())
    @next_number += 1
  }

  text
}

fn tally_sampled(edit tallies: Map<Header, Tally>, sampler: Sampler, packets: [Packet]) {
  // The sampler alone decides: each packet that it keeps is tallied once, and no other is.
  claim every header: Header {
    tally_of(tallies, header).packets
      == tally_of(old tallies, header).packets
        + packets.count(packet => packet.header == header and sampler.keeps(packet.header))
  }

  claim every header: Header {
    tally_of(tallies, header).bytes
      == tally_of(old tallies, header).bytes
        + packets.sum(packet => if packet.header == header and sampler.keeps(packet.header) {
          packet.bytes
        } else {
          0
        })
  }

  for packet in packets {
    if not sampler.keeps(packet.header) { continue }
    edit tally = tallies.get_or_insert(packet.header, Tally {})
    tally.packets += 1
    tally.bytes += packet.bytes
  }
}

spec fn tally_of(tallies: Map<Header, Tally>, header: Header) -> Tally {
  tallies.get(header) else Tally {}
}
