// The lines that pass between the supervisor and a capture child. Each ends with a newline.
//
// The supervisor writes one line to the child's standard input, and closes that to stop it:
//
//     setup KEY RATE FIRST_NUMBER
//
// The child writes `ready`, and then batches of `flow` lines, each followed by an `until`:
//
//     ready TIME
//     flow NUMBER PROTOCOL SOURCE DESTINATION PACKETS BYTES
//     until TIME
//
// A TIME is in milliseconds since 1970. If the clock jumped during a batch, that batch ends with
// `until TIME jumped`.
import addr { Endpoint }
import ./flow { Header, Protocol }
import ./sampling { Rate, Sampler }
import ./total { Total }

// The longest valid line, with two IPv6 endpoints and the largest numbers, is well below this.
pub const max_line_bytes = 512

pub type Count = Int where it >= 0

// An interface's flow lines are numbered from 1, and a restarted child carries on the numbering.
pub type LineNumber = Int where it >= 1

pub data Setup { sampler: Sampler, first_number: LineNumber }

// The traffic that went one way in one batch. It isn't a running total.
pub data FlowLine { number: LineNumber, header: Header, packets: Count, bytes: Count }

pub fn FlowLine.total(self) -> Total { Total { packets: @packets, bytes: @bytes } }

pub type Message =
  | ready(Moment)  // The child has been capturing since then.
  | flow(FlowLine)
  | until(Moment)   // All that the child sampled before then has been written.
  | jumped(Moment)  // The same, but the clock has jumped since the last time that it gave.

// This holds the secret key, so it's only for a child's standard input.
pub fn Setup.line(self) -> Text {
  "setup {@sampler.key.hex()} {@sampler.rate} {@first_number}\n"
}

pub fn Message.line(self) -> Text {
  match self {
    :ready(time) => "ready {time.ms()}\n"
    :until(time) => "until {time.ms()}\n"
    :jumped(time) => "until {time.ms()} jumped\n"
    :flow(line) => {
      Header { protocol, source, destination } = line.header
      "flow {line.number} {protocol.name} {source} {destination} {line.packets} {line.bytes}\n"
    }
  }
}

pub fn parse_setup(line: [u8]) -> Setup? {
  ["setup", key, rate, first_number] = (try line.utf8()).split(' ').list() else return none
  Setup {
    sampler: Sampler {
      key: try sampling.key_from_hex(key),
      rate: try Rate.of(try parse_count(rate)),
    },
    first_number: try LineNumber.of(try parse_count(first_number)),
  }
}

pub fn parse_message(line: [u8]) -> Message? {
  match (try line.utf8()).split(' ').list() {
    ["ready", time] => :ready(try parse_time(time))
    ["until", time] => :until(try parse_time(time))
    ["until", time, "jumped"] => :jumped(try parse_time(time))
    ["flow", number, protocol, source, destination, packets, bytes] => :flow(FlowLine {
      number: try LineNumber.of(try parse_count(number)),
      header: Header {
        protocol: try Protocol.from_name(protocol),
        source: try addr.parse_endpoint(source),
        destination: try addr.parse_endpoint(destination),
      },
      packets: try parse_count(packets),
      bytes: try parse_count(bytes),
    })
    else => none
  }
}

fn parse_count(digits: Str) -> Count? { Count.of(try digits.parse_digits(10)) }

fn parse_time(text: Str) -> Moment? { Moment.checked_from_ms(try text.to_int()) }

// The text is one whole line, and this is that line without its newline.
spec fn is_one_line(text: [u8]) -> Bool { text.find_or_end('\n') == text.size - 1 }

pub proof fn a_setup_reads_back(setup: Setup) {
  spec text = setup.line()
  claim parse_setup(text.bytes[..text.size - 1]) == setup
}

pub proof fn a_time_reads_back(time: Moment) {
  require time == Moment.from_ms(time.ms())

  spec ready = Message.ready(time).line()
  spec until = Message.until(time).line()
  spec jumped = Message.jumped(time).line()
  claim is_one_line(ready) and parse_message(ready.bytes[..ready.size - 1]) == :ready(time)
  claim is_one_line(until) and parse_message(until.bytes[..until.size - 1]) == :until(time)
  claim is_one_line(jumped) and parse_message(jumped.bytes[..jumped.size - 1]) == :jumped(time)
}

// That std/addr reads back its own text is only tested.
spec fn reads_back(endpoint: Endpoint) -> Bool {
  addr.parsed_endpoint(addr.endpoint_text(endpoint)) == some((endpoint.address, Int(endpoint.port)))
}

pub proof fn a_flow_line_reads_back(line: FlowLine) {
  require reads_back(line.header.source), reads_back(line.header.destination)

  claim if Message.flow(line).line() returns text { is_one_line(text) }
  claim if Message.flow(line).line() returns text {
    parse_message(text.bytes[..text.size - 1]) == :flow(line)
  }

  an_endpoint_is_one_word(line.header.source)
  an_endpoint_is_one_word(line.header.destination)
  number_reads_back(line.number, 0)
  number_reads_back(line.packets, 0)
  number_reads_back(line.bytes, 0)
  if Message.flow(line).line() returns text {
    spec body = text.bytes[..text.size - 1]
    spec number = decimal(line.number)
    spec protocol = line.header.protocol.name.bytes
    spec source = addr.endpoint_text(line.header.source)
    spec destination = addr.endpoint_text(line.header.destination)
    spec packets = decimal(line.packets)
    spec bytes = decimal(line.bytes)
    prove body
      == "flow"
        + " "
        + number
        + " "
        + protocol
        + " "
        + source
        + " "
        + destination
        + " "
        + packets
        + " "
        + bytes
    prove is_utf8(body)
    prove body.parts(' ') == ["flow".bytes, number, protocol, source, destination, packets, bytes]
    prove Protocol.from_name(line.header.protocol.name) == line.header.protocol
  }
}

proof fn an_endpoint_is_one_word(endpoint: Endpoint) {
  claim every byte in addr.endpoint_text(endpoint) { byte > ' ' }
}
