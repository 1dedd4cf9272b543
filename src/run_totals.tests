// Whole runs, whose totals have to match the model's, whatever happens to the children.
import server/scenarios { run_command }
import ./machine { on_machine }
import ./whole_runs {
  arguments, gap_count, reported_totals, run_report, totals_of_written_lines, totals_outside_gaps,
}

with scenarios

test "with no crashes, the totals are exactly the sampled traffic" {
  on_machine(() => {
    report = simulate(only: [], () => run_report("--for 1s"))
    totals = reported_totals(report)
    expect gap_count(report) == 0 and 0 < totals.size < 12
    expect totals == totals_outside_gaps(report)
  })
}

test "with crashes, the totals are exactly the lines, and only traffic in a gap is missing" {
  on_machine(() => {
    report = simulate(only: [], () => run_report("--for 3s --crash-every 500ms"))
    totals = reported_totals(report)
    expect gap_count(report) >= 3
    expect totals == totals_of_written_lines()
    for name, (packets, bytes) in totals_outside_gaps(report) {
      expect totals[name].0 >= packets and totals[name].1 >= bytes
    }
  })
}

test "wherever a child is killed, no traffic outside a gap is missing, and none is counted twice" {
  on_machine(() => {
    result = simulate(only: [:process_crash], () => run_command(arguments("--for 700ms")))

    // A run may kill several processes. If the supervisor is one of them, it prints no report.
    if result.exit_code == 128 + 9 { return }
    expect result.exit_code == 0

    // A kill doesn't cut a batch this small, so the totals have nothing from inside the gap.
    expect reported_totals(result.stdout) == totals_outside_gaps(result.stdout)
  })
}
