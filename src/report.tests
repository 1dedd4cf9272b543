import system { FakeLog }
import ./samples { at }

with Log = FakeLog.new()

// Runs a child that writes this output.
fn Shard.play(edit self, edit ledger: Ledger, output: Str) {
  @child_started(Clock.monotonic())
  @read(edit ledger, output.bytes, Clock.monotonic())
}

test "a report has the totals, largest first, and each interface's gaps" {
  now = Clock.monotonic()
  var ledger = Ledger.new()
  var first = Shard.new("eth0", at(0), now)
  var second = Shard.new("eth1", at(0), now)
  first.play(edit ledger, "ready 3\nflow 1 udp [fd00::1]:5000 [2001:db8::1]:53 1 80\n")
  first.read(edit ledger, "flow 2 tcp 10.0.0.1:5000 192.0.2.1:443 2 120\nuntil 2000\n".bytes, now)
  second.play(edit ledger, "ready 4\nflow 1 tcp 192.0.2.1:443 10.0.0.1:5000 9 9000\nuntil 204\n")
  second.child_ended(:killed(11), false, now)
  second.play(edit ledger, "ready 450\nflow 1 tcp 192.0.2.1:443 10.0.0.1:5000 9 9000\nuntil 650\n")
  second.child_ended(:exited(70), false, now)

  heading = Heading { stage: :final, started: at(0), now: at(2001), rate: 4 }
  expect render(heading, ledger, [first, second]) == """
    Final report, from 1970-01-01T00:00:00.000Z to 1970-01-01T00:00:02.001Z
    1 in 4 flows is sampled. Totals aren't scaled up, and gaps aren't filled.

    Flows
    protocol  endpoint          endpoint        packets  bytes
    tcp       10.0.0.1:5000     192.0.2.1:443        11   9120
    udp       [2001:db8::1]:53  [fd00::1]:5000        1     80

    Interfaces
    interface  from                      until                     lines  repeats  gaps
    eth0       1970-01-01T00:00:00.003Z  1970-01-01T00:00:02.000Z      2        0     0
    eth1       1970-01-01T00:00:00.004Z  1970-01-01T00:00:00.650Z      1        1     2

    Gaps on eth0
    none

    Gaps on eth1
    interface  start                     end                       cause
    eth1       1970-01-01T00:00:00.204Z  1970-01-01T00:00:00.450Z  killed by signal 11
    eth1       1970-01-01T00:00:00.650Z  1970-01-01T00:00:02.001Z  exited with code 70 (still down)

    """
}
