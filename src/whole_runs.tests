// These tests run the real supervisor with the real children, on a simulated machine. They compare
// its report with a plain model, which counts the simulated network's packets itself.
import exec { Script, ScriptStep }
import sim
import time
import server/scenarios {
  becomes_true, main_host, move_clock, power_loss, read_file, read_file_bytes, run_command,
  set_disk_fault, start_command, wait, write_file,
}
import ./machine { on_machine }
import ./samples { rows_of, test_key, test_key_hex }
import ./sampling { Sampler }
import ./wire { Traffic }

with scenarios

const interfaces: List<Text> = ["eth0", "eth1", "eth2"]
const traffic = Traffic { flows: 12, packets_per_second: 100 }
const sampler = Sampler { key: test_key, rate: 2 }

// Packets and bytes, by a flow's name.
type Totals = Map<Text, (Int, Int)>

fn arguments(options: Str) -> Text {
  "FLOWSUP_KEY={test_key_hex} run eth0 eth1 eth2 --rate 2 --flows 12 --packets 100 {options}"
}

fn run_report(options: Str) -> Text {
  result = run_command(arguments(options))
  expect result.exit_code == 0
  result.stdout
}

fn add(edit totals: Totals, protocol: Str, ends: List<Text>, packets: Int, bytes: Int) {
  edit total = totals.get_or_insert("{protocol} {ends.sorted()}", (0, 0))
  total = (total.0 + packets, total.1 + bytes)
}

fn number(text: Str) -> Int { text.to_int() else panic("{text} isn't a number") }
fn ms(text: Str) -> Int { (time.parse(text) else panic("{text} isn't a time")).ms() }

fn reported_totals(report: Str) -> Totals {
  var totals = Totals()
  rows = rows_of(report, "Flows")
  for row in rows {
    add(edit totals, row[0], [row[1], row[2]], number(row[3]), number(row[4]))
  }

  expect totals.size == rows.size  // No flow has a row for each direction.
  totals
}

// Counts the sampled packets in all of the time that the report says was captured.
fn totals_outside_gaps(report: Str) -> Totals {
  var totals = Totals()
  for row in rows_of(report, "Interfaces") {
    gaps = rows_of(report, "Gaps on {row[0]}").map(gap => (ms(gap[1]), ms(gap[2])))
    for now in ms(row[1])..ms(row[2]) {
      if gaps.any(gap => gap.0 <= now < gap.1) { continue }
      for packet in traffic.packets(row[0], now) {
        header = packet.header
        if not sampler.keeps(header) { continue }
        ends: List<Text> = ["{header.source}", "{header.destination}"]
        add(edit totals, header.protocol.name, ends, 1, packet.bytes)
      }
    }
  }

  totals
}

// Adds up every whole flow line that any child wrote.
fn totals_of_written_lines() -> Totals {
  var totals = Totals()
  for call in Stdout.write_unbuffered.calls {
    whole_lines = call.args.data.utf8_lossy().split('\n').map(line => copy line)
    for line in whole_lines[..whole_lines.size - 1] {
      ["flow", _, protocol, source, destination, packets, bytes] = line.words().list() else continue
      add(edit totals, protocol, [source, destination], number(packets), number(bytes))
    }
  }

  totals
}

fn gap_count(report: Str) -> Int { rows_of(report, "Interfaces").sum(row => number(row[5])) }

test "with no crashes, the totals are exactly the sampled traffic" {
  on_machine(() => {
    report = simulate(only: [], () => run_report("--for 1s"))
    totals = reported_totals(report)
    expect gap_count(report) == 0 and 0 < totals.size < 12
    expect totals == totals_outside_gaps(report)
  })
}

test "with crashes, the totals are exactly the lines, and only traffic in a gap is missing" {
  on_machine(() => {
    report = simulate(only: [], () => run_report("--for 3s --crash-every 500ms"))
    totals = reported_totals(report)
    expect gap_count(report) >= 3
    expect totals == totals_of_written_lines()
    for name, (packets, bytes) in totals_outside_gaps(report) {
      expect totals[name].0 >= packets and totals[name].1 >= bytes
    }
  })
}

test "wherever a child is killed, no traffic outside a gap is missing, and none is counted twice" {
  on_machine(() => {
    result = simulate(only: [:process_crash], () => run_command(arguments("--for 700ms")))

    // A run may kill several processes. If the supervisor is one of them, it prints no report.
    if result.exit_code == 128 + 9 { return }
    expect result.exit_code == 0

    // A kill doesn't cut a batch this small, so the totals have nothing from inside the gap.
    expect reported_totals(result.stdout) == totals_outside_gaps(result.stdout)
  })
}

test "a small correction of the clock leaves the totals exact" {
  on_machine(() => {
    process = start_command(arguments("--for 2s"))
    wait(500ms)
    move_clock(each(-900ms, -1ms, 1ms, 900ms))
    expect process.wait_for_exit(3s) == 0
    report = process.stdout()
    expect gap_count(report) == 0 and reported_totals(report) == totals_outside_gaps(report)
  })
}

test "setting the date neither invents traffic nor loses any" {
  on_machine(() => {
    sim.set_max_delay(0ms)
    process = start_command("run eth0 --rate 1 --flows 1 --packets 100 --for 2s")
    wait(500ms)
    move_clock(each(-1h, -1s, 1s, 24h * 365))
    expect process.wait_for_exit(3s) == 0
    expect reported_totals(process.stdout()).values().map(total => total.0) == [200]
  })
}

test "an hour that the clock skips is a gap, which is logged like any other" {
  on_machine(() => {
    sim.set_max_delay(0ms)
    process = start_command("run eth0 --rate 1 --flows 1 --packets 100 --for 2s")
    wait(500ms)
    move_clock(1h)
    expect process.wait_for_exit(3s) == 0
    report = process.stdout()
    expect reported_totals(report).values().map(total => total.0) == [200]

    [row] = rows_of(report, "Interfaces") else panic("there isn't one interface")
    [gap] = rows_of(report, "Gaps on eth0") else panic("there isn't one gap")
    expect [gap[1], gap[2], row[2]].map(stamp => ms(stamp) - ms(row[1]))
      == [400, 3_600_600, 3_602_000]
    expect gap[3..].join(" ") == "the clock jumped"
    expect process.stderr().lines()
      == ["eth0: gap from {gap[1]}: the clock jumped", "eth0: gap from {gap[1]} ended at {gap[2]}"]
  })
}

// A change of the clock, by up to half a minute, or by just about the least that makes a jump.
type ClockChange = any_size(ms: i16) | near_a_second(extra_ms: ExtraMs, is_back: Bool)
type ExtraMs = Int where -1 <= it <= 1
type ClockChanges = List<ClockChange> where it.size <= 6

fn ClockChange.ms(self) -> Int {
  match self {
    :any_size(ms) => ms
    :near_a_second(extra_ms, is_back) => if is_back { -1000 - extra_ms } else { 1000 + extra_ms }
  }
}

fn machine_time() -> Moment { main_host().run_function(() => Clock.now()) }

test "however the clock is changed, each jump is one gap, and only corrections count as captured" (
  changes: ClockChanges,
) {
  on_machine(() => {
    sim.set_max_delay(0ms)
    process = start_command("run eth0 eth1 --rate 1 --flows 1 --packets 100 --for 6s")
    started = machine_time()
    wait(100ms)

    // Each change comes in the middle of a batch of its own, and batches are 200 ms long.
    var jumps = List<(Int, Int)>(), corrected = 0s, changed_ms = 0
    for batch, change in changes {
      // The simulated clock moves by that many milliseconds, but its microseconds change too.
      before = machine_time()
      move_clock(Duration.from_ms(change.ms()))
      moved = machine_time() - before
      wait(200ms)
      start = batch * 200 + changed_ms
      changed_ms += change.ms()
      if change.ms().abs() >= 1000 {
        jumps.push((start, start + 200 + change.ms()))
      } else {
        corrected += moved
      }
    }

    expect process.wait_for_exit(7s) == 0
    report = process.stdout()
    for row in rows_of(report, "Interfaces") {
      from = ms(row[1])
      gaps = rows_of(report, "Gaps on {row[0]}")
      expect gaps.map(gap => (ms(gap[1]) - from, ms(gap[2]) - from)) == jumps
      expect gaps.all(gap => gap[3..].join(" ") == "the clock jumped")
      expect ms(row[2]) - from == 6000 + changed_ms
    }

    // The traffic follows corrections and not jumps.
    expected = 2 * ((started + 6s + corrected).ms() / 10 - started.ms() / 10)
    expect reported_totals(report).values().map(total => total.0) == [expected]
  })
}

test "an interface that's in a gap when the clock jumps just keeps that gap and its cause" {
  on_machine(() => {
    sim.set_max_delay(0ms)
    Exec.register_once("/proc/self/exe", Script { code: 70 }, ["eth0"])
    process = start_command(arguments("--for 1s"))
    wait(50ms)
    move_clock(each(1h, -1h))
    expect process.wait_for_exit(2s) == 0
    causes = interfaces.map(interface => {
      rows_of(process.stdout(), "Gaps on {interface}").map(gap => gap[3..].join(" "))
    })

    expect causes == [["exited with code 70"], ["the clock jumped"], ["the clock jumped"]]
  })
}

test "a jump in the last batch, or while the supervisor is held up, is one gap too" {
  on_machine(() => {
    sim.set_max_delay(0ms)
    process = start_command(arguments("--for 4100ms --report report --save-every 1s"))
    wait(500ms)
    set_disk_fault(:slow(2s))
    wait(1s)
    set_disk_fault(:ok)
    wait(each(0ms, 2550ms))
    jump_ms = each(3_600_000, -3_600_000)
    move_clock(Duration.from_ms(jump_ms))
    expect process.wait_for_exit(5s) == 0
    for interface in interfaces {
      [gap] = rows_of(process.stdout(), "Gaps on {interface}") else panic("there isn't one gap")
      expect gap[3..].join(" ") == "the clock jumped"
      expect 0 < ms(gap[2]) - ms(gap[1]) - jump_ms <= 200
    }
  })
}

// Returns the key of each setup line that a child has been sent.
fn keys_sent() -> List<Text> {
  List
    .filled_by(Exec.calls.size, child => Exec.stdin_of(child))
    .filter_map(input => input.words().get(1).map(key => copy key))
}

test "without FLOWSUP_KEY, each run draws a new key, and shows it only to its children" {
  on_machine(() => {
    var keys = List<Text>()
    for _ in 0..8 {
      sent_before = keys_sent().size
      result = run_command("run eth0 eth1 --packets 10 --for 500ms --crash-every 1ms")
      sent = keys_sent()[sent_before..]
      expect sent.size >= 4 and sent.all(key => key == sent[0])
      expect not "{result.stdout} {result.stderr} {Exec.calls}".contains(sent[0])
      keys.push(sent[0])
    }

    // No part of the key is fixed.
    expect Set.of(keys).size == 8
    for at in 0..32 { expect keys.any(key => key[at] != keys[0][at]) }
  })
}

fn saved_report() -> Text { read_file("report") else panic("no report has been saved") }

test "the report can be read during the run, and is final once it's over" {
  on_machine(() => {
    process = start_command("run eth0 --rate 1 --packets 100 --report report --save-every 1s")
    wait(2s)
    expect saved_report().starts_with("Interim report") and reported_totals(saved_report()).size > 0

    process.signal(each(:int, :term, :hup))
    expect process.wait_for_exit(1s) == 0
    expect saved_report() == process.stdout() and saved_report().starts_with("Final report")
    expect gap_count(saved_report()) == 0
  })
}

test "after a power cut, the saved report is exact for the time that it names" {
  on_machine(() => {
    _ = start_command(arguments("--report report --save-every 500ms"))
    wait(100ms * each(10..16))
    power_loss()
    totals = reported_totals(saved_report())
    expect totals.size > 0 and totals == totals_outside_gaps(saved_report())
  })
}

test "a full disk loses no traffic, and the exit code says if the final report wasn't saved" {
  on_machine(() => {
    process = start_command(arguments("--for 3s --report report --save-every 500ms"))
    wait(1s)
    set_disk_fault(:full)
    expect becomes_true(1s, () => process.stderr().contains("the report wasn't saved"))
    recovers = each(true, false)
    if recovers { set_disk_fault(:ok) }

    expect process.wait_for_exit(5s) == if recovers { 0 } else { 1 }
    report = process.stdout()
    expect gap_count(report) == 0 and reported_totals(report) == totals_outside_gaps(report)
    expect (saved_report() == report) == recovers
  })
}

test "a final report that can't be printed is still saved, and the exit code says so" {
  on_machine(() => {
    process = start_command(arguments("--for 500ms --report report"))
    process.close_output()
    expect process.wait_for_exit(2s) == 1 and process.stderr().contains("the report wasn't printed")
    expect saved_report().starts_with("Final report")
    expect reported_totals(saved_report()) == totals_outside_gaps(saved_report())
  })
}

test "by default, one flow in four is sampled and the report is saved every five seconds" {
  on_machine(() => {
    _ = start_command("run eth0 --packets 10 --report report")
    wait(1s)
    first = saved_report()
    expect first.contains("\n1 in 4 flows is sampled.")
    wait(3900ms)
    expect saved_report() == first
    wait(400ms)
    second = saved_report()
    wait(4500ms)
    expect second != first and saved_report() == second
    wait(1s)
    expect saved_report() != second
  })
}

test "a report file that can't be written is refused at the start" {
  on_machine(() => {
    result = run_command("run eth0 --report missing/report")
    expect result.exit_code == 2 and result.stderr.contains("the report can't be saved")
    expect Exec.calls.is_empty()
  })
}

test "a slow save doesn't make a child look silent, even while another can't start" {
  on_machine(() => {
    Exec.register("/proc/self/exe", Script { runnable: false }, ["eth0"])
    process = start_command("run eth0 eth1 --packets 10 --for 15s --report report --save-every 1s")
    wait(500ms)
    set_disk_fault(:slow(12s))
    wait(5s)
    set_disk_fault(:ok)
    expect process.wait_for_exit(1m) == 0
    expect rows_of(process.stdout(), "Gaps on eth1").is_empty()
  })
}

// A hold-up lasts from one second to about a minute.
fn hold_up(extra_ms: u16) -> Duration { 1s + Duration.from_ms(extra_ms) }

// A child may be stuck on a full pipe during a hold-up, and then has to wait for its turn.
type LagMs = Int where 0 <= it <= 7000

test "however long a save takes, a child that's heard from soon afterward isn't blamed" (
  extra_ms: u16,
  lag_ms: LagMs,
) {
  on_machine(() => {
    sim.set_max_delay(0ms)
    steps: List<ScriptStep> = [
      :read_until("\n"),
      :stdout("ready 0\n"),
      :sleep(1s + hold_up(extra_ms) + Duration.from_ms(lag_ms)),
      :stdout("flow 1 tcp 10.0.0.1:1 10.0.0.2:2 1 60\nuntil 1000\n"),
      :read_to_end,
    ]

    Exec.register("/proc/self/exe", Script { steps }, ["eth0"])
    process = start_command("run eth0 --report report --save-every 1s")

    // This only slows the save's first sync.
    wait(500ms)
    set_disk_fault(:slow(hold_up(extra_ms)))
    wait(1s)
    set_disk_fault(:ok)

    wait(hold_up(extra_ms) + Duration.from_ms(lag_ms))
    expect process.stderr() == ""
    process.signal(:term)
    expect process.wait_for_exit(1s) == 0
    expect gap_count(process.stdout()) == 0
      and reported_totals(process.stdout()).values() == [(1, 60)]
  })
}

test "a machine that's frozen for a while loses no traffic, and blames no child" {
  on_machine(() => {
    process = start_command(arguments(""))
    wait(each(500ms, 650ms))
    freeze = each(9900ms, 10s, 30s)
    main_host().pause(freeze)
    wait(freeze + 1s)
    process.signal(:term)
    expect process.wait_for_exit(1s) == 0
    report = process.stdout()
    expect gap_count(report) == 0 and reported_totals(report) == totals_outside_gaps(report)
  })
}

test "a child that has hung is replaced, even if every save is slow" {
  on_machine(() => {
    hung = Script { steps: [:read_until("\n"), :stdout("ready 0\n"), :sleep(1h)] }
    Exec.register("/proc/self/exe", hung, ["eth0"])
    process = start_command("run eth0 --report report --save-every {each(1ms, 1s)}")
    wait(500ms)
    set_disk_fault(:slow(each(300ms, 6s)))
    expect becomes_true(3m, () => Exec.calls.size > 1)
    expect process.stderr().contains("went silent")
  })
}

fn saved_history() -> Text { read_file("history") else panic("there's no history") }

fn sum_of(reports: [Text]) -> Totals {
  var totals = Totals()
  for row in reports.flat_map(report => rows_of(report, "Flows")) {
    add(edit totals, row[0], [row[1], row[2]], number(row[3]), number(row[4]))
  }

  totals
}

fn gaps_on(report: Str, interface: Str) -> List<Text> {
  rows_of(report, "Gaps on {interface}").map(row => row.join(" ").trim_suffix(" (still down)"))
}

test "a history has its runs' totals and gaps and the time between, and its windows add up" {
  on_machine(() => {
    options = "--for 2s --crash-every 500ms --history history --save-every 300ms"
    first = run_report(options)
    after_first = saved_history()
    wait(1m)
    second = run_report("{options} --report report")
    expect saved_history().starts_with(after_first) and not saved_history().contains(test_key_hex)

    whole = machine.report("history")
    expect reported_totals(whole) == sum_of([first, second])
    expect reported_totals(whole) == totals_of_written_lines()
    for interface in interfaces {
      gaps = gaps_on(whole, interface)
      earlier = gaps_on(first, interface)
      expect gaps == earlier + [gaps[earlier.size]] + gaps_on(second, interface)
      expect gaps[earlier.size].ends_with("not recorded")
    }

    // Some of these cuts are at a slice with no length.
    cuts = rows_of(whole, "Gaps on eth0").map(gap => gap[1]).first_items(2)
    parts = ["--to {cuts[0]}", "--from {cuts[0]} --to {cuts[1]}", "--from {cuts[1]}"]
    expect sum_of(parts.map(part => machine.report("history {part}"))) == reported_totals(whole)
  })
}

test "a history can be read during the run, and is exact for the time that it names" {
  on_machine(() => {
    process = start_command(arguments("--history history --save-every 500ms"))
    var packets = 0
    for _ in 0..3 {
      wait(600ms)
      report = machine.report("history")
      totals = reported_totals(report)
      expect gap_count(report) == 0 and totals == totals_outside_gaps(report)
      expect totals.values().sum(total => total.0) > packets
      packets = totals.values().sum(total => total.0)
    }

    process.signal(:term)
    expect process.wait_for_exit(1s) == 0
    expect reported_totals(machine.report("history")) == reported_totals(process.stdout())
  })
}

test "archives and a history that's being added to make one report, with the time between" {
  on_machine(() => {
    first = run_report("--for 1s --history monday")
    wait(1m)
    second = run_report("--for 1s --history tuesday")
    wait(1m)
    process = start_command(arguments("--history history --save-every 500ms"))
    wait(600ms)
    during = machine.report("history tuesday monday")
    expect reported_totals(during) == totals_outside_gaps(during)
    expect reported_totals(during) != sum_of([first, second])

    process.signal(:term)
    expect process.wait_for_exit(1s) == 0
    whole = machine.report("history tuesday monday")
    expect reported_totals(whole) == sum_of([first, second, process.stdout()])
    for interface in interfaces {
      expect gaps_on(whole, interface).map(gap => gap.ends_with("not recorded")) == [true, true]
    }

    cuts = rows_of(whole, "Gaps on eth0").map(gap => gap[2])
    parts = ["--to {cuts[0]}", "--from {cuts[0]} --to {cuts[1]}", "--from {cuts[1]}"]
    expect sum_of(parts.map(part => machine.report("history tuesday monday {part}")))
      == reported_totals(whole)
  })
}

test "a history makes up for failed saves, and the exit code says if the last one failed" {
  on_machine(() => {
    process = start_command(arguments("--for 3s --history history --save-every 500ms"))
    wait(700ms)
    set_disk_fault(each(:full, :error))
    expect becomes_true(1s, () => process.stderr().contains("the history wasn't saved"))
    wait(1s)
    recovers = each(true, false)
    if recovers { set_disk_fault(:ok) }

    expect process.wait_for_exit(5s) == if recovers { 0 } else { 1 }
    set_disk_fault(:ok)
    report = machine.report("history")
    expect gap_count(report) == 0 and reported_totals(report) == totals_outside_gaps(report)
    expect (reported_totals(report) == reported_totals(process.stdout())) == recovers
  })
}

test "an interface that never came up is in the history during the run, and after a kill" {
  on_machine(() => {
    Exec.register("/proc/self/exe", Script { runnable: false }, ["eth2"])
    from = time.format_ms(machine_time() - 1s)
    to = time.format_ms(machine_time() + 1m)
    process = start_command(arguments("--history history --save-every 500ms"))
    wait(700ms)
    if each(false, true) { process.signal(:kill) }

    report = machine.report("history --from {from} --to {to} {each("", "--interface eth2")}")
    expect rows_of(report, "Interfaces").has(["eth2", from, to, "0", "0", "2"])
    down_since = process.stderr().words().get(3)?.trim_suffix(":") else panic("no gap was logged")
    expect gaps_on(report, "eth2")
      == ["eth2 {from} {down_since} not recorded", "eth2 {down_since} {to} not recorded"]
  })
}

test "a gap that outlasts several saves is listed once, whole, with its own cause" {
  on_machine(() => {
    comes_up = each(true, false)
    for _ in 0..if comes_up { 4 } else { 9 } {
      Exec.register_once("/proc/self/exe", Script { code: 70 }, ["eth2"])
    }

    final_report = run_report("--for 2s --history history --save-every 200ms")
    expect gaps_on(final_report, "eth2").size == 1
    expect gaps_on(machine.report("history"), "eth2") == gaps_on(final_report, "eth2")
  })
}

test "a refused run starts no child, and leaves both files as they were" {
  on_machine(() => {
    history = "flowsup history 2 {test_key.word()}\nslice eth0 2027"
    write_file("history", history)
    write_file("report", "old report\n")
    write_file("logs/old", "")
    key = "FLOWSUP_KEY={test_key_hex}"
    for (variable, options, reason) in [
      ("", "--history history --report report", "FLOWSUP_KEY"),
      ("FLOWSUP_KEY=", "--history new --report report", "FLOWSUP_KEY"),
      ("FLOWSUP_KEY={"7".repeat(32)}", "--rate 2 --history history --report report", "another key"),
      (key, "--rate 3 --history history --report report", "another rate"),
      (key, "--history report --report new", "isn't a history"),
      (key, "--history missing/history --report report", "no such file"),
      (key, "--history logs --report report", "folder"),
      (key, "--rate 2 --history history --report ./history", "is a history"),
      (key, "--history new --report ./new", "also the report file"),
      (key, "--rate 2 --history history --report missing/report", "the report can't be saved"),
      (key, "--history new --report missing/report", "the report can't be saved"),
    ] {
      result = run_command("{variable} run eth0 --for 1s {options}")
      expect result.exit_code == 2 and result.stdout == "" and result.stderr.contains(reason)
      expect saved_history() == history and saved_report() == "old report\n"
      expect read_file("new") is none and Exec.calls.is_empty()
    }
  })
}

test "of runs that start together, just one gets the history" {
  on_machine(() => {
    runs = simulate(only: [], () => {
      started = List.filled_by(3, _ => start_command(arguments("--history history")))
      expect becomes_true(5s, () => started.count(run => run.exit_code() == 2) == 2)
      started
    })

    [winner] = runs.filter(run => run.exit_code() is none) else panic("there isn't one winner")
    expect runs.count(run => run.stderr().contains("in use by another run")) == 2
    wait(500ms)
    winner.signal(:term)
    expect winner.wait_for_exit(5s) == 0
    expect reported_totals(machine.report("history")) == reported_totals(winner.stdout())
  })
}

test "however a run or a save is cut short, the history is exact, and the next run carries it on" {
  on_machine(() => {
    command =
      "FLOWSUP_KEY={test_key_hex} run eth0 eth1 --rate 2 --flows 12 --packets 100 --history history"
    _ = simulate(only: [:crash, :power_loss, :error], () => {
      run_command("{command} --for 700ms --save-every 300ms")
    })

    // A killed run's last write may not be synced yet, so this takes the file as the next run finds
    // it.
    found = read_file_bytes("history") else []
    next = run_command("{command} --for 300ms")
    expect next.exit_code == 0
    power_loss()

    // A history that had no whole first line has no report.
    write_file("found", found)
    before = run_command("report found")
    expect before.exit_code == 0 or not found.has('\n')
    earlier: List<Text> = if before.exit_code == 0 { [before.stdout] } else { [] }
    after = machine.report("history")
    expect reported_totals(after) == sum_of(earlier + [next.stdout])

    // A kill doesn't cut a batch this small, so the totals have nothing from inside a gap.
    expect reported_totals(after) == totals_outside_gaps(after)
  })
}
