import ./gap { Cause }
import ./samples { span, tcp, test_key }

const times = "1970-01-01T00:00:01.000Z 1970-01-01T00:00:02.500Z"

test "slices and gaps are written in the history's format" {
  flow = tcp("192.0.2.1:443", "10.0.0.1:49152").flow()
  totals = Map.of_pairs([(flow, Total { packets: 12, bytes: 9000 })])
  slice = TimeSlice { span: span(1000, 2500), totals }
  gap = Gap { span: span(1000, 2500), cause: :exited(70) }

  expect Sampling { rate: 4, key_word: "9f3c0a71" }.line() == "flowsup history 4 9f3c0a71\n"
  expect Record.slice(slice).text("eth0")
    == "slice eth0 {times}\ntcp 10.0.0.1:49152 192.0.2.1:443 12 9000\nend\n"
  expect Record.gap(gap).text("eth0") == "gap eth0 {times} exited with code 70\n"
}

test "a slice reads back" (start: u32, end: u32, flows: List<(Header, u64, u32)>) {
  totals = Map.of(flows, ((header, packets, bytes)) => {
    (header.flow(), Total { packets, bytes: i128(bytes) * Int.max_value() })
  })

  text = Record.slice(TimeSlice { span: span(start, end), totals }).text("end")
  expect text.lines().map(line => parse_line(line) else panic("{line} is malformed"))
    == [Line.slice(InterfaceSpan { interface: "end", span: span(start, end) })]
      + totals.map((flow, total) => Line.flow(flow, total))
      + [Line.end]
}

test "a gap reads back" (start: u32, end: u32, code: Int) {
  cause: Cause = each(:exited(code), :not_started("it isn't a program"), :went_silent)
  text = Record.gap(Gap { span: span(start, end), cause }).text("eth0")
  expect parse_line(text.trim_suffix("\n"))
    == :gap(InterfaceSpan { interface: "eth0", span: span(start, end) }, cause.describe())
}

test "a first line has a rate and one word" {
  expect parse_first_line("flowsup history 1 k") == Sampling { rate: 1, key_word: "k" }
  for rest in ["", " 4", " 4 ", " 0 k", " +4 k", " 4 k k", " 4 k\r"] {
    expect parse_first_line("flowsup history{rest}") is none
  }
}

test "the longest first line that a run writes is just at the limit" {
  expect Sampling { rate: Int.max_value(), key_word: test_key.word() }.line().size
    == max_first_line_bytes
}

test "a text begins a first line just if more of the opening, or a word, would go on to one" {
  line: Text = each(
    "flowsup history 10 0b7e55d2 more",
    "flowsup history 007 é\u{1b}",
    "flowsup history  k",
    "flowsup history 4  k",
    "flowsup history +4 k",
    "flowsup history 4x k",
    "flowsup history 4 k\nend",
    "flowsup history 92233720368547758070 k",
    "flowsup  history 4 k",
  )

  for size in 0..=line.size {
    text = line.bytes[..size]
    can_go_on = opening.bytes.starts_with(text)
      or ["word", " word"].any(rest => parse_first_line(concat([text, rest])) is not none)
    expect begins_first_line(text) == can_go_on
  }
}

test "any other line is malformed" {
  for line in [
    "",
    "end ",
    "end\r",
    "flowsup history 1 k",
    "slice eth0 1970-01-01T00:00:01.000Z",
    "slice eth0 1970-01-01T00:00:01.000Z 1970-02-30T00:00:01.000Z",
    "slice  {times}",
    "slice e\u{1b}0 {times}",
    "slice eth0 {times} more",
    "gap eth0 {times}",
    "gap eth0 {times} ",
    "gap eth0 {times} went\u{0}silent",
    "icmp 10.0.0.1:1 10.0.0.2:2 1 1",
    "tcp 10.0.0.1 10.0.0.2:2 1 1",
    "tcp 10.0.0.1:1 10.0.0.2:2 1",
    "tcp 10.0.0.1:1 10.0.0.2:2 1 ",
    "tcp 10.0.0.1:1 10.0.0.2:2 -1 1",
    "tcp 10.0.0.1:1 10.0.0.2:2 1 170141183460469231731687303715884105728",
  ] {
    expect parse_line(line) is none
  }
}
