// Whole runs in which the supervisor is held up, by a slow save or a frozen machine.
import exec { Script, ScriptStep }
import sim
import server/scenarios { becomes_true, main_host, set_disk_fault, start_command, wait }
import ./machine { on_machine }
import ./samples { rows_of }
import ./whole_runs { arguments, gap_count, reported_totals, totals_outside_gaps }

with scenarios

test "a slow save doesn't make a child look silent, even while another can't start" {
  on_machine(() => {
    Exec.register("/proc/self/exe", Script { runnable: false }, ["eth0"])
    process = start_command("run eth0 eth1 --packets 10 --for 15s --report report --save-every 1s")
    wait(500ms)
    set_disk_fault(:slow(12s))
    wait(5s)
    set_disk_fault(:ok)
    expect process.wait_for_exit(1m) == 0
    expect rows_of(process.stdout(), "Gaps on eth1").is_empty()
  })
}

// A hold-up lasts from one second to about a minute.
fn hold_up(extra_ms: u16) -> Duration { 1s + Duration.from_ms(extra_ms) }

// A child may be stuck on a full pipe during a hold-up, and then has to wait for its turn.
type LagMs = Int where 0 <= it <= 7000

test "however long a save takes, a child that's heard from soon afterward isn't blamed" (
  extra_ms: u16,
  lag_ms: LagMs,
) {
  on_machine(() => {
    sim.set_max_delay(0ms)
    steps: List<ScriptStep> = [
      :read_until("\n"),
      :stdout("ready 0\n"),
      :sleep(1s + hold_up(extra_ms) + Duration.from_ms(lag_ms)),
      :stdout("flow 1 tcp 10.0.0.1:1 10.0.0.2:2 1 60\nuntil 1000\n"),
      :read_to_end,
    ]

    Exec.register("/proc/self/exe", Script { steps }, ["eth0"])
    process = start_command("run eth0 --report report --save-every 1s")

    // This only slows the save's first sync.
    wait(500ms)
    set_disk_fault(:slow(hold_up(extra_ms)))
    wait(1s)
    set_disk_fault(:ok)

    wait(hold_up(extra_ms) + Duration.from_ms(lag_ms))
    expect process.stderr() == ""
    process.signal(:term)
    expect process.wait_for_exit(1s) == 0
    expect gap_count(process.stdout()) == 0
      and reported_totals(process.stdout()).values() == [(1, 60)]
  })
}

test "a machine that's frozen for a while loses no traffic, and blames no child" {
  on_machine(() => {
    process = start_command(arguments(""))
    wait(each(500ms, 650ms))
    freeze = each(9900ms, 10s, 30s)
    main_host().pause(freeze)
    wait(freeze + 1s)
    process.signal(:term)
    expect process.wait_for_exit(1s) == 0
    report = process.stdout()
    expect gap_count(report) == 0 and reported_totals(report) == totals_outside_gaps(report)
  })
}

test "a child that has hung is replaced, even if every save is slow" {
  on_machine(() => {
    hung = Script { steps: [:read_until("\n"), :stdout("ready 0\n"), :sleep(1h)] }
    Exec.register("/proc/self/exe", hung, ["eth0"])
    process = start_command("run eth0 --report report --save-every {each(1ms, 1s)}")
    wait(500ms)
    set_disk_fault(:slow(each(300ms, 6s)))
    expect becomes_true(3m, () => Exec.calls.size > 1)
    expect process.stderr().contains("went silent")
  })
}
