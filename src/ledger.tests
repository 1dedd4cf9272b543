import ./samples { tcp }

fn web_line(number: LineNumber, packets: Count, bytes: Count) -> FlowLine {
  FlowLine { number, header: tcp("10.0.0.1:5000", "192.0.2.1:443"), packets, bytes }
}

test "both directions and all interfaces go into one total" {
  var ledger = Ledger.new()
  reply = FlowLine { ..web_line(1, 5, 7000), header: tcp("192.0.2.1:443", "10.0.0.1:5000") }
  expect ledger.add("eth0", web_line(1, 2, 120)) == :counted
  expect ledger.add("eth1", reply) == :counted
  expect ledger.totals.values() == [Total { packets: 7, bytes: 7120 }]
}

test "a repeated line isn't counted, but a new line with the same figures is" {
  var ledger = Ledger.new()
  verdicts = [1, 1, 2, 1, 4].map(number => ledger.add("eth0", web_line(number, 1, 60)))
  expect verdicts == [:counted, :repeated, :counted, :repeated, :skips_ahead]
  expect ledger.totals.values() == [Total { packets: 2, bytes: 120 }]
  expect ledger.next_number("eth0") == 3 and ledger.next_number("eth1") == 1
}

test "a total stays exact past 64 bits" {
  var ledger = Ledger.new()
  for number in 1..=3 { _ = ledger.add("eth0", web_line(number, 1, Int.max_value())) }
  expect "{ledger.totals.values()[0].bytes}" == "27670116110564327421"
}
