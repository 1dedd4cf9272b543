// Whole runs in which the clock is corrected or jumps.
import exec { Script }
import sim
import server/scenarios { move_clock, set_disk_fault, start_command, wait }
import ./machine { on_machine }
import ./samples { rows_of }
import ./whole_runs {
  arguments, gap_count, interfaces, machine_time, ms, reported_totals, totals_outside_gaps,
}

with scenarios

test "a small correction of the clock leaves the totals exact" {
  on_machine(() => {
    process = start_command(arguments("--for 2s"))
    wait(500ms)
    move_clock(each(-900ms, -1ms, 1ms, 900ms))
    expect process.wait_for_exit(3s) == 0
    report = process.stdout()
    expect gap_count(report) == 0 and reported_totals(report) == totals_outside_gaps(report)
  })
}

test "setting the date neither invents traffic nor loses any" {
  on_machine(() => {
    sim.set_max_delay(0ms)
    process = start_command("run eth0 --rate 1 --flows 1 --packets 100 --for 2s")
    wait(500ms)
    move_clock(each(-1h, -1s, 1s, 24h * 365))
    expect process.wait_for_exit(3s) == 0
    expect reported_totals(process.stdout()).values().map(total => total.0) == [200]
  })
}

test "an hour that the clock skips is a gap, which is logged like any other" {
  on_machine(() => {
    sim.set_max_delay(0ms)
    process = start_command("run eth0 --rate 1 --flows 1 --packets 100 --for 2s")
    wait(500ms)
    move_clock(1h)
    expect process.wait_for_exit(3s) == 0
    report = process.stdout()
    expect reported_totals(report).values().map(total => total.0) == [200]

    [row] = rows_of(report, "Interfaces") else panic("there isn't one interface")
    [gap] = rows_of(report, "Gaps on eth0") else panic("there isn't one gap")
    expect [gap[1], gap[2], row[2]].map(stamp => ms(stamp) - ms(row[1]))
      == [400, 3_600_600, 3_602_000]
    expect gap[3..].join(" ") == "the clock jumped"
    expect process.stderr().lines()
      == ["eth0: gap from {gap[1]}: the clock jumped", "eth0: gap from {gap[1]} ended at {gap[2]}"]
  })
}

// A change of the clock, by up to half a minute, or by just about the least that makes a jump.
type ClockChange = any_size(ms: i16) | near_a_second(extra_ms: ExtraMs, is_back: Bool)
type ExtraMs = Int where -1 <= it <= 1
type ClockChanges = List<ClockChange> where it.size <= 6

fn ClockChange.ms(self) -> Int {
  match self {
    :any_size(ms) => ms
    :near_a_second(extra_ms, is_back) => if is_back { -1000 - extra_ms } else { 1000 + extra_ms }
  }
}

test "however the clock is changed, each jump is one gap, and only corrections count as captured" (
  changes: ClockChanges,
) {
  on_machine(() => {
    sim.set_max_delay(0ms)
    process = start_command("run eth0 eth1 --rate 1 --flows 1 --packets 100 --for 6s")
    started = machine_time()
    wait(100ms)

    // Each change comes in the middle of a batch of its own, and batches are 200 ms long.
    var jumps = List<(Int, Int)>(), corrected = 0s, changed_ms = 0
    for batch, change in changes {
      // The simulated clock moves by that many milliseconds, but its microseconds change too.
      before = machine_time()
      move_clock(Duration.from_ms(change.ms()))
      moved = machine_time() - before
      wait(200ms)
      start = batch * 200 + changed_ms
      changed_ms += change.ms()
      if change.ms().abs() >= 1000 {
        jumps.push((start, start + 200 + change.ms()))
      } else {
        corrected += moved
      }
    }

    expect process.wait_for_exit(7s) == 0
    report = process.stdout()
    for row in rows_of(report, "Interfaces") {
      from = ms(row[1])
      gaps = rows_of(report, "Gaps on {row[0]}")
      expect gaps.map(gap => (ms(gap[1]) - from, ms(gap[2]) - from)) == jumps
      expect gaps.all(gap => gap[3..].join(" ") == "the clock jumped")
      expect ms(row[2]) - from == 6000 + changed_ms
    }

    // The traffic follows corrections and not jumps.
    expected = 2 * ((started + 6s + corrected).ms() / 10 - started.ms() / 10)
    expect reported_totals(report).values().map(total => total.0) == [expected]
  })
}

test "an interface that's in a gap when the clock jumps just keeps that gap and its cause" {
  on_machine(() => {
    sim.set_max_delay(0ms)
    Exec.register_once("/proc/self/exe", Script { code: 70 }, ["eth0"])
    process = start_command(arguments("--for 1s"))
    wait(50ms)
    move_clock(each(1h, -1h))
    expect process.wait_for_exit(2s) == 0
    causes = interfaces.map(interface => {
      rows_of(process.stdout(), "Gaps on {interface}").map(gap => gap[3..].join(" "))
    })

    expect causes == [["exited with code 70"], ["the clock jumped"], ["the clock jumped"]]
  })
}

test "a jump in the last batch, or while the supervisor is held up, is one gap too" {
  on_machine(() => {
    sim.set_max_delay(0ms)
    process = start_command(arguments("--for 4100ms --report report --save-every 1s"))
    wait(500ms)
    set_disk_fault(:slow(2s))
    wait(1s)
    set_disk_fault(:ok)
    wait(each(0ms, 2550ms))
    jump_ms = each(3_600_000, -3_600_000)
    move_clock(Duration.from_ms(jump_ms))
    expect process.wait_for_exit(5s) == 0
    for interface in interfaces {
      [gap] = rows_of(process.stdout(), "Gaps on {interface}") else panic("there isn't one gap")
      expect gap[3..].join(" ") == "the clock jumped"
      expect 0 < ms(gap[2]) - ms(gap[1]) - jump_ms <= 200
    }
  })
}
