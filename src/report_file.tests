// Whole runs that keep their report in a file, which must never take the place of a history.
import file_details
import io
import sim
import server/scenarios {
  becomes_true, main_host, power_loss, read_file, remove_file, run_command, set_disk_fault,
  start_command, wait, write_file,
}
import ./history_samples { one_slice }
import ./machine { on_machine }
import ./samples { rows_of, test_key_hex }
import ./whole_runs { arguments, gap_count, reported_totals, saved_report, totals_outside_gaps }

with scenarios

test "the report can be read during the run, and is final once it's over" {
  on_machine(() => {
    process = start_command("run eth0 --rate 1 --packets 100 --report report --save-every 1s")
    wait(2s)
    expect saved_report().starts_with("Interim report") and reported_totals(saved_report()).size > 0

    process.signal(each(:int, :term, :hup))
    expect process.wait_for_exit(1s) == 0
    expect saved_report() == process.stdout() and saved_report().starts_with("Final report")
    expect gap_count(saved_report()) == 0
  })
}

test "after a power cut, the saved report is exact for the time that it names" {
  on_machine(() => {
    _ = start_command(arguments("--report report --save-every 500ms"))
    wait(100ms * each(10..16))
    power_loss()
    totals = reported_totals(saved_report())
    expect totals.size > 0 and totals == totals_outside_gaps(saved_report())
  })
}

test "a full disk loses no traffic, and the exit code says if the final report wasn't saved" {
  on_machine(() => {
    process = start_command(arguments("--for 3s --report report --save-every 500ms"))
    wait(1s)
    set_disk_fault(:full)
    expect becomes_true(1s, () => process.stderr().contains("the report wasn't saved"))
    recovers = each(true, false)
    if recovers { set_disk_fault(:ok) }

    expect process.wait_for_exit(5s) == if recovers { 0 } else { 1 }
    report = process.stdout()
    expect gap_count(report) == 0 and reported_totals(report) == totals_outside_gaps(report)
    expect (saved_report() == report) == recovers
  })
}

test "a final report that can't be printed is still saved, and the exit code says so" {
  on_machine(() => {
    process = start_command(arguments("--for 500ms --report report"))
    process.close_output()
    expect process.wait_for_exit(2s) == 1 and process.stderr().contains("the report wasn't printed")
    expect saved_report().starts_with("Final report")
    expect reported_totals(saved_report()) == totals_outside_gaps(saved_report())
  })
}

test "by default, one flow in four is sampled and the report is saved every five seconds" {
  on_machine(() => {
    _ = start_command("run eth0 --packets 10 --report report")
    wait(1s)
    first = saved_report()
    expect first.contains("\n1 in 4 flows is sampled.")
    wait(3900ms)
    expect saved_report() == first
    wait(400ms)
    second = saved_report()
    wait(4500ms)
    expect second != first and saved_report() == second
    wait(1s)
    expect saved_report() != second
  })
}

test "a report file that can't be written is refused at the start" {
  on_machine(() => {
    result = run_command("run eth0 --report missing/report")
    expect result.exit_code == 2 and result.stderr.contains("the report can't be saved")
    expect Exec.calls.is_empty()
  })
}

test "a history that's given as the report file is refused" {
  on_machine(() => {
    write_file("h.txt", one_slice)
    result = run_command("run eth0 --report h.txt --for 1s")
    expect read_file("h.txt") == one_slice
    expect result.exit_code == 2 and result.stdout == "" and Exec.calls.is_empty()
    expect result.stderr == "flowsup: the report can't be saved: the file h.txt is a history\n"
  })
}

fn history_run(file: Str) -> Text {
  "FLOWSUP_KEY={test_key_hex} run eth0 --rate 1 --flows 1 --packets 100 --history {file}"
}

// Returns true if the history has just the flows of this final report.
fn is_kept(file: Str, final_report: Str) -> Bool {
  result = run_command("report {file}")
  result.exit_code == 0 and rows_of(result.stdout, "Flows") == rows_of(final_report, "Flows")
}

type Name = own | symbolic_link | hard_link
type OwnHistory = without | new | same_file

test "whatever follows a history's opening, and under any name, every file stays as it was" (
  rest: List<u8>,
  name: Name,
  own: OwnHistory,
) {
  on_machine(() => {
    contents = concat(["flowsup history ", rest])
    write_file(if name is :own { "report" } else { "history" }, contents)
    main_host().run_function(() => match name {
      :own => {}
      :symbolic_link => file_details.make_symlink("history", "report")
      :hard_link => file_details.make_hard_link("history", "report")
    })

    command: Text = match own {
      :without => "run eth0"
      :new => history_run("new")
      :same_file => history_run("report")
    }

    result = run_command("{command} --report report --for 1ms")
    expect main_host().run_function(() => io.read("report")) == contents
    expect read_file("new") is none
    expect result.exit_code == 2 and result.stdout == "" and result.stderr.contains("is a history")
  })
}

test "any other file is replaced, even if it begins like a history" {
  on_machine(() => {
    write_file(
      "report",
      each("", "flowsup history", "flowsup history\n", " {one_slice}", "notes\n"),
    )
    result = run_command("run eth0 --report report --for 1ms")
    expect result.exit_code == 0 and read_file("report") == result.stdout
  })
}

test "a history that takes the report's place during a run is kept, and capture goes on" {
  on_machine(() => {
    process = start_command("run eth0 --report report --for 2s --save-every {each(500ms, 1h)}")
    wait(700ms)
    write_file("moved", one_slice)
    main_host().run_function(() => io.rename("moved", "report"))
    wait(600ms)
    expect read_file("report") == one_slice
    is_removed = each(false, true)
    if is_removed { remove_file("report") }

    expect process.wait_for_exit(5s) == if is_removed { 0 } else { 1 }
    expect read_file("report") == if is_removed { process.stdout() } else { one_slice }
    expect process.stdout().ends_with("Gaps on eth0\nnone\n")
    expect is_removed or process.stderr().contains("is a history")
  })
}

test "a history that another run is adding to is refused, and that run goes on" {
  on_machine(() => {
    process = start_command("{history_run("history")} --for 2s --save-every 300ms")
    wait(1s)
    expect run_command("run eth1 --report history --for 1ms").exit_code == 2
    expect process.wait_for_exit(5s) == 0 and is_kept("history", process.stdout())
  })
}

type FreshFile = missing | empty | link_to_missing

test "however two runs meet on a fresh file, a history that one of them saved is kept" {
  set_time_limit(120s)
  on_machine(() => {
    match each(FreshFile.all) {
      :missing => {}
      :empty => write_file("file", "")
      :link_to_missing => main_host().run_function(() => file_details.make_symlink("far", "file"))
    }

    commands: List<Text> = ["{history_run("file")} --for 50ms", "run eth1 --report file --for 1ms"]
    paused = each(0, 1)
    operation = each(1..=60)
    (first, second) = sim.pause_at_file_operation(
      operation,
      1m,
      () => run_command(commands[paused]),
      _ => run_command(commands[1 - paused]),
    )

    if operation == 60 { expect second is none }  // So no operation was left out.
    other = second else return
    (keeper, reporter) = if paused == 0 { (first, other) } else { (other, first) }
    expect (keeper.exit_code, reporter.exit_code) is (0, 2) | (2, 0)
    if keeper.exit_code == 0 { expect is_kept("file", keeper.stdout) }
  })
}
