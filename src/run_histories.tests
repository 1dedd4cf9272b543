// Whole runs that keep a history, and reports on what they saved.
import exec { Script }
import time
import server/scenarios {
  becomes_true, power_loss, read_file, read_file_bytes, run_command, set_disk_fault, start_command,
  wait, write_file,
}
import ./machine { on_machine }
import ./samples { rows_of, test_key, test_key_hex }
import ./whole_runs {
  arguments, gap_count, interfaces, machine_time, reported_totals, run_report, saved_report, sum_of,
  totals_of_written_lines, totals_outside_gaps,
}

with scenarios

fn saved_history() -> Text { read_file("history") else panic("there's no history") }

fn gaps_on(report: Str, interface: Str) -> List<Text> {
  rows_of(report, "Gaps on {interface}").map(row => row.join(" ").trim_suffix(" (still down)"))
}

test "a history has its runs' totals and gaps and the time between, and its windows add up" {
  on_machine(() => {
    options = "--for 2s --crash-every 500ms --history history --save-every 300ms"
    first = run_report(options)
    after_first = saved_history()
    wait(1m)
    second = run_report("{options} --report report")
    expect saved_history().starts_with(after_first) and not saved_history().contains(test_key_hex)

    whole = machine.report("history")
    expect reported_totals(whole) == sum_of([first, second])
    expect reported_totals(whole) == totals_of_written_lines()
    for interface in interfaces {
      gaps = gaps_on(whole, interface)
      earlier = gaps_on(first, interface)
      expect gaps == earlier + [gaps[earlier.size]] + gaps_on(second, interface)
      expect gaps[earlier.size].ends_with("not recorded")
    }

    // Some of these cuts are at a slice with no length.
    cuts = rows_of(whole, "Gaps on eth0").map(gap => gap[1]).first_items(2)
    parts = ["--to {cuts[0]}", "--from {cuts[0]} --to {cuts[1]}", "--from {cuts[1]}"]
    expect sum_of(parts.map(part => machine.report("history {part}"))) == reported_totals(whole)
  })
}

test "a history can be read during the run, and is exact for the time that it names" {
  on_machine(() => {
    process = start_command(arguments("--history history --save-every 500ms"))
    var packets = 0
    for _ in 0..3 {
      wait(600ms)
      report = machine.report("history")
      totals = reported_totals(report)
      expect gap_count(report) == 0 and totals == totals_outside_gaps(report)
      expect totals.values().sum(total => total.0) > packets
      packets = totals.values().sum(total => total.0)
    }

    process.signal(:term)
    expect process.wait_for_exit(1s) == 0
    expect reported_totals(machine.report("history")) == reported_totals(process.stdout())
  })
}

test "archives and a history that's being added to make one report, with the time between" {
  on_machine(() => {
    first = run_report("--for 1s --history monday")
    wait(1m)
    second = run_report("--for 1s --history tuesday")
    wait(1m)
    process = start_command(arguments("--history history --save-every 500ms"))
    wait(600ms)
    during = machine.report("history tuesday monday")
    expect reported_totals(during) == totals_outside_gaps(during)
    expect reported_totals(during) != sum_of([first, second])

    process.signal(:term)
    expect process.wait_for_exit(1s) == 0
    whole = machine.report("history tuesday monday")
    expect reported_totals(whole) == sum_of([first, second, process.stdout()])
    for interface in interfaces {
      expect gaps_on(whole, interface).map(gap => gap.ends_with("not recorded")) == [true, true]
    }

    cuts = rows_of(whole, "Gaps on eth0").map(gap => gap[2])
    parts = ["--to {cuts[0]}", "--from {cuts[0]} --to {cuts[1]}", "--from {cuts[1]}"]
    expect sum_of(parts.map(part => machine.report("history tuesday monday {part}")))
      == reported_totals(whole)
  })
}

test "a history makes up for failed saves, and the exit code says if the last one failed" {
  on_machine(() => {
    process = start_command(arguments("--for 3s --history history --save-every 500ms"))
    wait(700ms)
    set_disk_fault(each(:full, :error))
    expect becomes_true(1s, () => process.stderr().contains("the history wasn't saved"))
    wait(1s)
    recovers = each(true, false)
    if recovers { set_disk_fault(:ok) }

    expect process.wait_for_exit(5s) == if recovers { 0 } else { 1 }
    set_disk_fault(:ok)
    report = machine.report("history")
    expect gap_count(report) == 0 and reported_totals(report) == totals_outside_gaps(report)
    expect (reported_totals(report) == reported_totals(process.stdout())) == recovers
  })
}

test "an interface that never came up is in the history during the run, and after a kill" {
  on_machine(() => {
    Exec.register("/proc/self/exe", Script { runnable: false }, ["eth2"])
    from = time.format_ms(machine_time() - 1s)
    to = time.format_ms(machine_time() + 1m)
    process = start_command(arguments("--history history --save-every 500ms"))
    wait(700ms)
    if each(false, true) { process.signal(:kill) }

    report = machine.report("history --from {from} --to {to} {each("", "--interface eth2")}")
    expect rows_of(report, "Interfaces").has(["eth2", from, to, "0", "0", "2"])
    down_since = process.stderr().words().get(3)?.trim_suffix(":") else panic("no gap was logged")
    expect gaps_on(report, "eth2")
      == ["eth2 {from} {down_since} not recorded", "eth2 {down_since} {to} not recorded"]
  })
}

test "a gap that outlasts several saves is listed once, whole, with its own cause" {
  on_machine(() => {
    comes_up = each(true, false)
    for _ in 0..if comes_up { 4 } else { 9 } {
      Exec.register_once("/proc/self/exe", Script { code: 70 }, ["eth2"])
    }

    final_report = run_report("--for 2s --history history --save-every 200ms")
    expect gaps_on(final_report, "eth2").size == 1
    expect gaps_on(machine.report("history"), "eth2") == gaps_on(final_report, "eth2")
  })
}

test "a refused run starts no child, and leaves both files as they were" {
  on_machine(() => {
    history = "flowsup history 2 {test_key.word()}\nslice eth0 2027"
    write_file("history", history)
    write_file("report", "old report\n")
    write_file("logs/old", "")
    key = "FLOWSUP_KEY={test_key_hex}"
    for (variable, options, reason) in [
      ("", "--history history --report report", "FLOWSUP_KEY"),
      ("FLOWSUP_KEY=", "--history new --report report", "FLOWSUP_KEY"),
      ("FLOWSUP_KEY={"7".repeat(32)}", "--rate 2 --history history --report report", "another key"),
      (key, "--rate 3 --history history --report report", "another rate"),
      (key, "--history report --report new", "isn't a history"),
      (key, "--history missing/history --report report", "no such file"),
      (key, "--history logs --report report", "folder"),
      (key, "--rate 2 --history history --report ./history", "is a history"),
      (key, "--history new --report ./new", "also the report file"),
      (key, "--rate 2 --history history --report missing/report", "the report can't be saved"),
      (key, "--history new --report missing/report", "the report can't be saved"),
    ] {
      result = run_command("{variable} run eth0 --for 1s {options}")
      expect result.exit_code == 2 and result.stdout == "" and result.stderr.contains(reason)
      expect saved_history() == history and saved_report() == "old report\n"
      expect read_file("new") is none and Exec.calls.is_empty()
    }
  })
}

test "of runs that start together, just one gets the history" {
  on_machine(() => {
    runs = simulate(only: [], () => {
      started = List.filled_by(3, _ => start_command(arguments("--history history")))
      expect becomes_true(5s, () => started.count(run => run.exit_code() == 2) == 2)
      started
    })

    [winner] = runs.filter(run => run.exit_code() is none) else panic("there isn't one winner")
    expect runs.count(run => run.stderr().contains("in use by another run")) == 2
    wait(500ms)
    winner.signal(:term)
    expect winner.wait_for_exit(5s) == 0
    expect reported_totals(machine.report("history")) == reported_totals(winner.stdout())
  })
}

test "however a run or a save is cut short, the history is exact, and the next run carries it on" {
  on_machine(() => {
    command =
      "FLOWSUP_KEY={test_key_hex} run eth0 eth1 --rate 2 --flows 12 --packets 100 --history history"
    _ = simulate(only: [:crash, :power_loss, :error], () => {
      run_command("{command} --for 700ms --save-every 300ms")
    })

    // A killed run's last write may not be synced yet, so this takes the file as the next run finds
    // it.
    found = read_file_bytes("history") else []
    next = run_command("{command} --for 300ms")
    expect next.exit_code == 0
    power_loss()

    // A history that had no whole first line has no report.
    write_file("found", found)
    before = run_command("report found")
    expect before.exit_code == 0 or not found.has('\n')
    earlier: List<Text> = if before.exit_code == 0 { [before.stdout] } else { [] }
    after = machine.report("history")
    expect reported_totals(after) == sum_of(earlier + [next.stdout])

    // A kill doesn't cut a batch this small, so the totals have nothing from inside a gap.
    expect reported_totals(after) == totals_outside_gaps(after)
  })
}
