// Helpers for the tests of whole runs, with the real supervisor and children. Those compare a
// report with a plain model, which counts the simulated network's packets itself.
import time
import server/scenarios { main_host, read_file, run_command }
import ./samples { rows_of, test_key, test_key_hex }
import ./sampling { Sampler }
import ./wire { Traffic }

pub const interfaces: List<Text> = ["eth0", "eth1", "eth2"]
const traffic = Traffic { flows: 12, packets_per_second: 100 }
const sampler = Sampler { key: test_key, rate: 2 }

// Packets and bytes, by a flow's name.
pub type Totals = Map<Text, (Int, Int)>

pub fn arguments(options: Str) -> Text {
  "FLOWSUP_KEY={test_key_hex} run eth0 eth1 eth2 --rate 2 --flows 12 --packets 100 {options}"
}

pub fn run_report(options: Str) -> Text {
  result = run_command(arguments(options))
  expect result.exit_code == 0
  result.stdout
}

fn add(edit totals: Totals, protocol: Str, ends: List<Text>, packets: Int, bytes: Int) {
  edit total = totals.get_or_insert("{protocol} {ends.sorted()}", (0, 0))
  total = (total.0 + packets, total.1 + bytes)
}

fn number(text: Str) -> Int { text.to_int() else panic("{text} isn't a number") }
pub fn ms(text: Str) -> Int { (time.parse(text) else panic("{text} isn't a time")).ms() }

pub fn reported_totals(report: Str) -> Totals {
  var totals = Totals()
  rows = rows_of(report, "Flows")
  for row in rows {
    add(edit totals, row[0], [row[1], row[2]], number(row[3]), number(row[4]))
  }

  expect totals.size == rows.size  // No flow has a row for each direction.
  totals
}

// Counts the sampled packets in all of the time that the report says was captured.
pub fn totals_outside_gaps(report: Str) -> Totals {
  var totals = Totals()
  for row in rows_of(report, "Interfaces") {
    gaps = rows_of(report, "Gaps on {row[0]}").map(gap => (ms(gap[1]), ms(gap[2])))
    for now in ms(row[1])..ms(row[2]) {
      if gaps.any(gap => gap.0 <= now < gap.1) { continue }
      for packet in traffic.packets(row[0], now) {
        header = packet.header
        if not sampler.keeps(header) { continue }
        ends: List<Text> = ["{header.source}", "{header.destination}"]
        add(edit totals, header.protocol.name, ends, 1, packet.bytes)
      }
    }
  }

  totals
}

// Adds up every whole flow line that any child wrote.
pub fn totals_of_written_lines() -> Totals {
  var totals = Totals()
  for call in Stdout.write_unbuffered.calls {
    whole_lines = call.args.data.utf8_lossy().split('\n').map(line => copy line)
    for line in whole_lines[..whole_lines.size - 1] {
      ["flow", _, protocol, source, destination, packets, bytes] = line.words().list() else continue
      add(edit totals, protocol, [source, destination], number(packets), number(bytes))
    }
  }

  totals
}

pub fn sum_of(reports: [Text]) -> Totals {
  var totals = Totals()
  for row in reports.flat_map(report => rows_of(report, "Flows")) {
    add(edit totals, row[0], [row[1], row[2]], number(row[3]), number(row[4]))
  }

  totals
}

pub fn gap_count(report: Str) -> Int { rows_of(report, "Interfaces").sum(row => number(row[5])) }

pub fn machine_time() -> Moment { main_host().run_function(() => Clock.now()) }

pub fn saved_report() -> Text { read_file("report") else panic("no report has been saved") }
