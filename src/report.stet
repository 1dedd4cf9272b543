// The text that operators read.
import time
import unicode
import ./coverage { Gap }
import ./ledger { Ledger }
import ./sampling { Rate }
import ./shard { Shard }

// This has the rate and not the Sampler, so that the key can't reach a report.
pub data Heading { stage: Stage, started: Moment, now: Moment, rate: Rate }

pub table Stage | title: Str {
  interim       | "Interim report"
  final         | "Final report"
}

pub fn render(heading: Heading, ledger: Ledger, shards: [Shard]) -> Text {
  sections: List<Text> = [
    "{heading.stage.title}, from {stamp(heading.started)} to {stamp(heading.now)}\n"
      + "1 in {heading.rate} flows is sampled. Totals aren't scaled up, and gaps aren't filled.\n",
    "Flows\n" + flow_table(ledger),
    "Interfaces\n" + interface_table(ledger, shards, heading.now),
  ]

  (sections + shards.map(shard => gap_section(shard, heading.now))).join("\n")
}

// The flows with the most bytes come first, and ties are in the order that they were first seen.
fn flow_table(ledger: Ledger) -> Text {
  if ledger.totals.is_empty() { return "none\n" }
  var rows: List<List<Text>> = [["protocol", "endpoint", "endpoint", "packets", "bytes"]]
  for entry in ledger.totals.entry_list().sorted_by(entry => -entry.value.bytes) {
    flow = entry.key
    total = entry.value
    rows.push([flow.protocol.name, "{flow.low}", "{flow.high}", "{total.packets}", "{total.bytes}"])
  }

  unicode.format_table(rows, [:left, :left, :left, :right, :right])
}

fn interface_table(ledger: Ledger, shards: [Shard], now: Moment) -> Text {
  var rows: List<List<Text>> = [["interface", "from", "until", "lines", "repeats", "gaps"]]
  for shard in shards {
    rows.push([
      shard.interface,
      stamp(shard.coverage.from),
      stamp(shard.coverage.until),
      "{ledger.lines_counted(shard.interface)}",
      "{shard.repeated_lines}",
      "{shard.coverage.gaps(now).size}",
    ])
  }

  unicode.format_table(rows, [:left, :left, :left, :right, :right, :right])
}

fn gap_section(shard: Shard, now: Moment) -> Text {
  gaps = shard.coverage.gaps(now)
  title = "Gaps on {shard.interface}\n"
  if gaps.is_empty() { return title + "none\n" }
  var rows: List<List<Text>> = [["interface", "start", "end", "cause"]]
  for index, gap in gaps {
    is_open = shard.coverage.state is :down(_) and index == gaps.size - 1
    rows.push([shard.interface, stamp(gap.start), stamp(gap.end), describe(gap, is_open)])
  }

  title + unicode.format_table(rows, [])
}

fn describe(gap: Gap, is_open: Bool) -> Text {
  if is_open { "{gap.cause.describe()} (still down)" } else { gap.cause.describe() }
}

// Every time has three decimal places, so that they line up and sort.
fn stamp(moment: Moment) -> Text { time.format_ms(moment) }
