// These tests run the event loop on scripted children, in simulated time.
import exec { FakeExec, FakeStreams, Script, ScriptStep, Scripts }
import sim
import sockets { FakeSignals }
import system { FakeLog }
import ./samples { flow, key_of, rows_of, test_key, test_key_hex }
import ./sampling { SecretKey }
import ./wire { Traffic }

with Exec, Scripts = FakeExec.new(),
  Net = FakeStreams.new(),
  Signals = FakeSignals.new(),
  Log = FakeLog.new()

fn run_for(
  duration: Duration,
  interfaces: List<Text> = ["eth0"],
  key: SecretKey = test_key,
) -> Text {
  options = Options {
    interfaces,
    sampler: Sampler { key, rate: 4 },
    simulation: Simulation {
      traffic: Traffic { flows: 1, packets_per_second: 1 },
      crash_every: none,
    },
    duration,
    saves: SaveOptions { report_file: none, history_file: none, interval: 1s },
  }

  sockets.receive_signals([:term], signals => run(options, signals)).report
}

fn next_child(interface: Str, steps: List<ScriptStep>, code: Int = 0) {
  script = Script { steps: [ScriptStep.read_until("\n")] + steps, code }
  Exec.register_once("/proc/self/exe", script, [interface])
}

fn one_batch() -> Text { "{flow(1, 60)}until 1000\n" }
fn total_bytes(report: Str) -> List<Text> { rows_of(report, "Flows").map(row => row[4]) }

// Returns each gap as its start and end in seconds, and its cause.
fn gaps(report: Str, interface: Str) -> List<Text> {
  rows_of(report, "Gaps on {interface}")
    .map(row => row[1..].join(" ").replace("1970-01-01T00:00:", "").replace(".000Z", ""))
}

test "a gap is recorded before its crashed child is restarted" {
  next_child("eth0", [:stdout("ready 0\nuntil 1000\n")], code: 70)
  next_child("eth0", [:stdout("ready 2000\nuntil 3000\n")], code: 71)
  next_child("eth0", [:stdout("ready 4000\n"), :read_to_end])
  report = run_for(5s)

  expect Exec.spawn.calls.size == 3

  // At each start, there's a recorded gap for each child that came before.
  expect before Exec.spawn(_, _) {
    recorded = Log.line.calls.count(call => "{call.args.s}".contains("exited with code"))
    recorded == Exec.spawn.calls.count(call => call.end_index is not none)
  }

  expect gaps(report, "eth0") == ["01 02 exited with code 70", "03 04 exited with code 71"]
}

test "every child gets the same key through its input, and a restarted one its next line number" {
  next_child("eth0", [:stdout("ready 0\n{flow(1, 100)}{flow(2, 20)}")], code: 70)
  next_child("eth1", [:stdout("ready 0\n{flow(1, 4000)}until 1000\n"), :read_to_end])
  next_child("eth0", [:stdout("ready 1000\n{flow(2, 20)}{flow(3, 3)}"), :read_to_end])
  report = run_for(5s, ["eth0", "eth1"])

  for child, number in [1, 1, 3] {
    expect Exec.stdin_of(child) == "setup {test_key_hex} 4 {number}\n"
  }

  expect total_bytes(report) == ["4123"] and gaps(report, "eth1").is_empty()
  for text in [report, "{Exec.calls}", Log.lines.join("\n")] {
    expect not text.contains(test_key_hex)
  }
}

test "the command lines, the log and the report are the same whatever the key" (key: [u8; 16]) {
  sim.set_max_delay(0ms)
  next_child("eth0", [:stdout("ready 0\n{flow(1, 100)}until 1000\n")], code: 70)
  next_child("eth0", [:stdout("ready 2000\nuntil 3000\n"), :read_to_end])
  report = run_for(5s, key: key_of(key))

  command = "/proc/self/exe capture --flows 1 --packets 1 -- eth0"
  expect Exec.calls.map(words => words.join(" ")) == [command, command]
  expect Log.lines == [
    "eth0: gap from 1970-01-01T00:00:01.000Z: exited with code 70",
    "eth0: gap from 1970-01-01T00:00:01.000Z ended at 1970-01-01T00:00:02.000Z",
  ]

  expect report == """
    Final report, from 2027-03-01T09:00:00.000Z to 2027-03-01T09:00:05.000Z
    1 in 4 flows is sampled. Totals aren't scaled up, and gaps aren't filled.

    Flows
    protocol  endpoint    endpoint    packets  bytes
    tcp       10.0.0.1:1  10.0.0.2:2        1    100

    Interfaces
    interface  from                      until                     lines  repeats  gaps
    eth0       1970-01-01T00:00:00.000Z  1970-01-01T00:00:03.000Z      1        0     1

    Gaps on eth0
    interface  start                     end                       cause
    eth0       1970-01-01T00:00:01.000Z  1970-01-01T00:00:02.000Z  exited with code 70

    """
}

test "an interface whose child can't start is one gap, and the others carry on" {
  Exec.register("/proc/self/exe", Script { runnable: false }, ["eth0"])
  next_child("eth1", [:stdout("ready 0\n"), :sleep(3s), :stdout(flow(1, 60)), :read_to_end])
  report = run_for(4s, ["eth0", "eth1"])

  [gap] = rows_of(report, "Gaps on eth0") else panic("there isn't one gap")
  expect report.starts_with("Final report, from {gap[1]} to {gap[2]}\n")
  expect gap[3..].join(" ") == "couldn't start: it isn't a program (still down)"
  expect total_bytes(report) == ["60"]
}

test "a child that writes a bad line is replaced" {
  next_child("eth0", [:stdout("ready 0\nuntil 1000\nnonsense\n"), :sleep(1h)])
  next_child("eth0", [:stdout("ready 2000\n"), :read_to_end])
  expect gaps(run_for(5s), "eth0") == ["01 02 wrote a bad line"]
}

test "a signal ends the run once the last batches are in" {
  next_child("eth0", [:stdout("ready 0\n"), :read_to_end, :sleep(1s), :stdout(one_batch())])
  Signals.after(2s, :term)
  report = run_for(forever)
  expect total_bytes(report) == ["60"] and gaps(report, "eth0").is_empty()
}

test "a child that doesn't stop is killed, and leaves a gap" {
  next_child("eth0", [:stdout("ready 0\nuntil 1000\n"), :sleep(1h)])
  [gap] = gaps(run_for(2s), "eth0") else panic("there isn't one gap")
  expect gap.starts_with("01 ") and gap.ends_with("didn't stop in time (still down)")
  expect Exec.calls.size == 1
}

test "a child that's silent for ten seconds is replaced, and a slow one isn't" {
  next_child("eth0", [:stdout("ready 0\nuntil 1000\n"), :sleep(1h)])
  next_child("eth0", [:stdout("ready 11000\n"), :read_to_end])
  next_child("eth1", [:stdout("ready 0\n"), :sleep(9s), :stdout("until 9000\n"), :read_to_end])
  report = run_for(15s, ["eth0", "eth1"])
  expect gaps(report, "eth0") == ["01 11 went silent"] and gaps(report, "eth1").is_empty()
}

// The tests of exact times turn off the delay that a simulation adds to each call of a fake.
test "a child has five seconds for its last batch, and the run ends when they're over" {
  sim.set_max_delay(0ms)
  delay = each(5s, 5002ms, 1h)
  next_child("eth0", [:stdout("ready 0\n"), :read_to_end, :sleep(delay), :stdout(one_batch())])
  started = Clock.monotonic()
  report = run_for(2s)
  time_to_stop = Clock.monotonic() - started - 2s

  if delay == 5s {
    expect time_to_stop == 5s and total_bytes(report) == ["60"] and gaps(report, "eth0").is_empty()
  } else {
    // A scripted child takes a millisecond to die, and may still write in it.
    expect time_to_stop == 5001ms and total_bytes(report).is_empty()
    [gap] = gaps(report, "eth0") else panic("there isn't one gap")
    expect gap.ends_with("didn't stop in time (still down)")
  }
}

test "children that don't stop are waited for together" {
  interfaces: List<Text> = ["eth0", "eth1", "eth2"]
  for interface in interfaces { next_child(interface, [:stdout("ready 0\n"), :sleep(1h)]) }
  started = Clock.monotonic()
  report = run_for(2s, interfaces)
  expect (Clock.monotonic() - started).seconds() == 7
  expect interfaces.all(interface => gaps(report, interface).size == 1)
}

test "a child that crashes in its last batch leaves a gap, and isn't restarted" {
  next_child(
    "eth0",
    [:stdout("ready 0\nuntil 1000\n"), :read_to_end, :stdout(flow(1, 60))],
    code: 70,
  )
  report = run_for(2s)
  [gap] = gaps(report, "eth0") else panic("there isn't one gap")
  expect gap.starts_with("01 ") and gap.ends_with("exited with code 70 (still down)")
  expect total_bytes(report) == ["60"] and Exec.calls.size == 1
}

test "a child that exits with 0 before it's asked to is restarted" {
  next_child("eth0", [:stdout("ready 0\nuntil 1000\n")])
  next_child("eth0", [:stdout("ready 2000\n"), :read_to_end])
  expect gaps(run_for(5s), "eth0") == ["01 02 exited with code 0"]
}

test "silence is counted from a child's last output, or from its start, to the millisecond" {
  sim.set_max_delay(0ms)
  first_steps: List<ScriptStep> = each([], [:sleep(3s), :stdout("ready 0\n")])
  next_child("eth0", first_steps + [:sleep(1h)])
  next_child("eth0", [:stdout("ready 2000\n"), :read_to_end])

  // The second child is due after ten silent seconds, and the 100 ms that a restart waits.
  due = if first_steps.is_empty() { 10_100ms } else { 13_100ms }
  margin = each(-1ms, 1ms)
  _ = run_for(due + margin)
  expect Exec.calls.size == if margin < 0ms { 1 } else { 2 }
}

test "the supervisor waits before each restart, and never gives up" {
  sim.set_max_delay(0ms)
  Exec.register("/proc/self/exe", Script { code: 70 }, ["eth0"])

  // The first six waits take 6.3 s together, and each later one takes 5 s.
  (due, children) = each((100ms, 2), (300ms, 3), (6300ms, 7), (6300ms + 5s * 200, 207))
  margin = each(-1ms, 1ms)
  report = run_for(due + margin)
  expect Exec.calls.size == if margin < 0ms { children - 1 } else { children }
  expect gaps(report, "eth0").size == 1
}

test "a run with hundreds of restarts reports each gap, and counts each line once" {
  sim.set_max_delay(0ms)

  // Each child writes the last one's line again, and is cut off in the middle of a third.
  for life in 1..=300 {
    flow_lines = "{flow(life, 1 << 40)}{flow(life + 1, 1 << 40)}{flow(life + 2, 777).trim_end()}"
    next_child("eth0", [:stdout("ready {life * 2}\nuntil {life * 2 + 1}\n{flow_lines}")], code: 70)
  }

  next_child("eth0", [:stdout("ready 602\n"), :read_to_end])
  report = run_for(35s)  // The restarts take 30 s.
  expect total_bytes(report) == ["{301 * (1 << 40)}"]
  expect gaps(report, "eth0") == List.filled_by(300, done => {
    start = done * 2 + 3
    "00.{start.zero_pad(3)}Z 00.{(start + 1).zero_pad(3)}Z exited with code 70"
  })
}

test "a start that the system refuses is a gap with its reason, and is tried again" {
  Exec.spawn.answer_next(:failed(:denied))
  next_child("eth0", [:stdout("ready 2000\n"), :read_to_end])
  [gap] = gaps(run_for(5s), "eth0") else panic("there isn't one gap")
  expect gap.ends_with(" 02 couldn't start: access is denied")
}

test "a last batch that ends in the middle of a line has just its whole lines counted" {
  last_batch = "{flow(1, 100)}until 1000\n{flow(2, 2000).trim_end()}"
  next_child("eth0", [:stdout("ready 0\n"), :read_to_end, :stdout(last_batch)], code: each(0, 70))
  expect total_bytes(run_for(2s)) == ["100"]
}

test "a child that exits with 0 in the middle of its last batch leaves a gap" {
  cut_line = "flow 1 tcp 1.1.1.1:1 2.2.2.2:2 10 10"
  next_child("eth0", [:stdout("ready 0\nuntil 1000\n"), :read_to_end, :stdout(cut_line)])
  report = run_for(2s)
  expect total_bytes(report).is_empty() and Exec.calls.size == 1

  [gap] = rows_of(report, "Gaps on eth0") else panic("there isn't one gap")
  expect gap[1] == "1970-01-01T00:00:01.000Z" and report.contains(" to {gap[2]}\n")
  expect gap[3..].join(" ") == "left its last batch unfinished (still down)"
  expect Log.lines == ["eth0: gap from {gap[1]}: left its last batch unfinished"]
}
