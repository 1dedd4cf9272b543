import system { FakeLog }
import time
import ./samples { at, rows_of }

with Log = FakeLog.new()

// Runs a child that writes this output.
fn Shard.play(edit self, edit ledger: Ledger, output: Str) {
  @child_started(Clock.monotonic())
  @read(edit ledger, output.bytes, Clock.monotonic())
}

test "a report has the totals, largest first, and each interface's gaps" {
  now = Clock.monotonic()
  var ledger = Ledger.new()
  var first = Shard.new("eth0", at(0), now)
  var second = Shard.new("eth1", at(0), now)
  first.play(edit ledger, "ready 3\nflow 1 udp [fd00::1]:5000 [2001:db8::1]:53 1 80\n")
  first.read(edit ledger, "flow 2 tcp 10.0.0.1:5000 192.0.2.1:443 2 120\nuntil 2000\n".bytes, now)
  second.play(edit ledger, "ready 4\nflow 1 tcp 192.0.2.1:443 10.0.0.1:5000 9 9000\nuntil 204\n")
  second.child_ended(:killed(11), false, now)
  second.play(edit ledger, "ready 450\nflow 1 tcp 192.0.2.1:443 10.0.0.1:5000 9 9000\nuntil 650\n")
  second.child_ended(:exited(70), false, now)

  heading = Heading { stage: :final, started: at(0), now: at(2001), rate: 4 }
  expect render(heading, ledger, [first, second]) == """
    Final report, from 1970-01-01T00:00:00.000Z to 1970-01-01T00:00:02.001Z
    1 in 4 flows is sampled. Totals aren't scaled up, and gaps aren't filled.

    Flows
    protocol  endpoint          endpoint        packets  bytes
    tcp       10.0.0.1:5000     192.0.2.1:443        11   9120
    udp       [2001:db8::1]:53  [fd00::1]:5000        1     80

    Interfaces
    interface  from                      until                     lines  repeats  gaps
    eth0       1970-01-01T00:00:00.003Z  1970-01-01T00:00:02.000Z      2        0     0
    eth1       1970-01-01T00:00:00.004Z  1970-01-01T00:00:00.650Z      1        1     2

    Gaps on eth0
    none

    Gaps on eth1
    interface  start                     end                       cause
    eth1       1970-01-01T00:00:00.204Z  1970-01-01T00:00:00.450Z  killed by signal 11
    eth1       1970-01-01T00:00:00.650Z  1970-01-01T00:00:02.001Z  exited with code 70 (still down)

    """
}

fn final_report(ledger: Ledger, shards: [Shard]) -> Text {
  render(Heading { stage: :final, started: at(0), now: at(10_000_000), rate: 4 }, ledger, shards)
}

test "every one of thousands of gaps is listed, in order" {
  var ledger = Ledger.new()
  var shard = Shard.new("eth0", at(0), Clock.monotonic())
  var expected = List<Text>()
  for second in 0..2000 {
    start = second * 1000 + 200
    shard.play(edit ledger, "ready {second * 1000}\nuntil {start}\n")
    shard.child_ended(:exited(second), false, Clock.monotonic())
    span = "{time.format_ms(at(start))} {time.format_ms(at(start + 800))}"
    expected.push("eth0 {span} exited with code {second}")
  }

  shard.play(edit ledger, "ready 2000000\n")
  report = final_report(ledger, [shard])
  expect rows_of(report, "Gaps on eth0").map(row => row.join(" ")) == expected
  expect rows_of(report, "Interfaces")[0][5] == "2000"
}

test "every one of thousands of flows is listed, with ties in the order that they were first seen" {
  // The even ports have more bytes, and the ports come in falling order.
  ports = List.filled_by(2000, index => 2000 - index)
  var output = "ready 0\n"
  for index, port in ports {
    output.add("flow {index + 1} tcp 10.0.0.1:{port} 10.0.0.2:80 {port} {100 - port % 2}\n")
  }

  var ledger = Ledger.new()
  var shard = Shard.new("eth0", at(0), Clock.monotonic())
  shard.play(edit ledger, output)
  in_order = ports.filter(port => port % 2 == 0) + ports.filter(port => port % 2 == 1)
  expect rows_of(final_report(ledger, [shard]), "Flows").map(row => row.join(" "))
    == in_order.map(port => "tcp 10.0.0.1:{port} 10.0.0.2:80 {port} {100 - port % 2}")
}

test "a total past 64 bits is printed in full" {
  var ledger = Ledger.new()
  var shard = Shard.new("eth0", at(0), Clock.monotonic())
  figures = "tcp 10.0.0.1:1 10.0.0.2:2 {Int.max_value()} {Int.max_value() - 1}"
  shard.play(edit ledger, "ready 0\nflow 1 {figures}\nflow 2 {figures}\nflow 3 {figures}\n")
  expect rows_of(final_report(ledger, [shard]), "Flows")[0][3..]
    == ["27670116110564327421", "27670116110564327418"]
}
