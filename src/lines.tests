import ./samples { tcp, test_key, test_key_hex }

fn without_newline(line: Str) -> Text {
  expect line.size <= max_line_bytes
  copy (line.strip_suffix("\n") else panic("the line has no newline"))
}

test "each kind of line" {
  header = tcp("10.0.0.1:5000", "[2001:db8::1]:443")
  expect parse_message("flow 7 tcp 10.0.0.1:5000 [2001:db8::1]:443 3 180")
    == :flow(FlowLine { number: 7, header, packets: 3, bytes: 180 })
  expect parse_message("ready 1500") == :ready(Moment.from_ms(1500))
  expect parse_message("until 1700") == :until(Moment.from_ms(1700))
  expect parse_message("until 1700 jumped") == :jumped(Moment.from_ms(1700))
  expect parse_setup("setup {test_key_hex} 4 8")
    == Setup { sampler: Sampler { key: test_key, rate: 4 }, first_number: 8 }
}

test "a flow line reads back" (line: FlowLine) {
  expect parse_message(without_newline(Message.flow(line).line())) == :flow(line)
}

test "a time reads back" (ms: u32) {
  time = Moment.from_ms(ms)
  message = each(Message.ready(time), Message.until(time), Message.jumped(time))
  expect parse_message(without_newline(message.line())) == message
}

test "a child reads the sampler that it was sent" (setup: Setup) {
  expect parse_setup(without_newline(setup.line())) == setup
}

test "a malformed message is refused" {
  line = each(
    "",
    "ready",
    "until soon",
    "until 1700 late",
    "until 9223372036854775807",
    "flow 0 tcp 10.0.0.1:1 10.0.0.2:2 1 60",
    "flow 1 sctp 10.0.0.1:1 10.0.0.2:2 1 60",
    "flow 1 tcp 10.0.0.1 10.0.0.2:2 1 60",
    "flow 1 tcp 10.0.0.1:1 10.0.0.2:65536 1 60",
    "flow 1 tcp 10.0.0.1:1 10.0.0.2:2 -1 60",
    "flow 1 tcp 10.0.0.1:1 10.0.0.2:2 1 9223372036854775808",
    "flow 1 tcp 10.0.0.1:1 10.0.0.2:2 1",
    "flow 1 tcp 10.0.0.1:1 10.0.0.2:2 1 60 7",
  )
  expect parse_message(line) is none
}

test "a malformed setup is refused" {
  line = each("", "setup 00 1 1", "setup {test_key_hex} 0 1", "setup {test_key_hex} 1 0")
  expect parse_setup(line) is none
}
