// The text that operators read.
import addr
import time
import unicode
import ./coverage { Gap }
import ./flow { Flow }
import ./ledger { Ledger }
import ./sampling { Rate }
import ./shard { Shard }
import ./summary { EarlierSlice, Summary }
import ./timeline { ListedGap }
import ./total { Total }

// This has the rate and not the Sampler, so that the key can't reach a report.
pub data Heading { stage: Stage, started: Moment, now: Moment, rate: Rate }

pub table Stage | title: Str {
  interim       | "Interim report"
  final         | "Final report"
}

pub fn render(heading: Heading, ledger: Ledger, shards: [Shard]) -> Text {
  claim result.contains(flow_table(ledger.totals))
  claim result.contains(interface_table(ledger, shards, heading.now))
  claim every shard in shards { result.contains(gap_section(shard, heading.now)) }

  sections: List<Text> = [
    "{heading.stage.title}, from {stamp(heading.started)} to {stamp(heading.now)}\n"
      + rate_line(heading.rate),
    "Flows\n" + flow_table(ledger.totals),
    "Interfaces\n" + interface_table(ledger, shards, heading.now),
  ]

  all_sections = sections + shards.map(shard => gap_section(shard, heading.now))
  proof joined_text_has_each_part(all_sections, "\n")
  proof text_has_its_ending("Flows\n", flow_table(ledger.totals))
  prove all_sections[2].contains(interface_table(ledger, shards, heading.now))
  all_sections.join("\n")
}

fn rate_line(rate: Rate) -> Text {
  "1 in {rate} flows is sampled. Totals aren't scaled up, and gaps aren't filled.\n"
}

proof fn text_has_its_ending(start: [u8], ending: [u8]) { claim (start + ending).contains(ending) }

proof fn joined_text_has_each_part(parts: [Text], separator: Str) {
  claim every part in parts { parts.join(separator).contains(part) }
}

type Row = List<Text>

fn flow_table(totals: Map<Flow, Total>) -> Text {
  claim totals.is_empty()
    or result == unicode.format_table(flow_rows(totals), [:left, :left, :left, :right, :right])

  if totals.is_empty() { return "none\n" }
  unicode.format_table(flow_rows(totals), [:left, :left, :left, :right, :right])
}

// The flows with the most bytes come first, and ties are in the order that they were first seen.
fn by_bytes(totals: Map<Flow, Total>) -> List<MapEntry<Flow, Total>> {
  totals.entry_list().sorted_by(entry => -entry.value.bytes)
}

fn flow_rows(totals: Map<Flow, Total>) -> List<Row> {
  // Below the headings, there's one row for each flow, with its exact total, and no other.
  claim result.size == 1 + totals.size
  claim every flow, total in totals {
    any row in result[1..] { shows_total(row, flow, total) }
  }

  var rows: List<Row> = [["protocol", "endpoint", "endpoint", "packets", "bytes"]]
  entries = by_bytes(totals)
  for done, entry in entries {
    invariant rows.size == 1 + done
    invariant every at in 0..done {
      shows_total(rows[at + 1], entries[at].key, entries[at].value)
    }

    flow = entry.key
    total = entry.value
    rows.push([flow.protocol.name, "{flow.low}", "{flow.high}", "{total.packets}", "{total.bytes}"])
  }

  rows
}

spec fn shows_total(row: Row, flow: Flow, total: Total) -> Bool {
  row.size == 5
    and row[0] == flow.protocol.name
    and row[1] == addr.endpoint_text(flow.low)
    and row[2] == addr.endpoint_text(flow.high)
    and row[3] == signed_decimal(total.packets)
    and row[4] == signed_decimal(total.bytes)
}

fn interface_table(ledger: Ledger, shards: [Shard], now: Moment) -> Text {
  claim result == unicode.format_table(interface_rows(ledger, shards, now), [
    :left,
    :left,
    :left,
    :right,
    :right,
    :right,
  ])

  unicode.format_table(interface_rows(ledger, shards, now), [
    :left,
    :left,
    :left,
    :right,
    :right,
    :right,
  ])
}

fn interface_rows(ledger: Ledger, shards: [Shard], now: Moment) -> List<Row> {
  claim result.size == 1 + shards.size
  claim every index, shard in shards {
    shows_span(result[1 + index], shard.interface, shard.coverage.from, shard.coverage.until)
  }

  var rows: List<Row> = [["interface", "from", "until", "lines", "repeats", "gaps"]]
  for shard in shards {
    rows.push([
      shard.interface,
      stamp(shard.coverage.from),
      stamp(shard.coverage.until),
      "{ledger.lines_counted(shard.interface)}",
      "{shard.repeated_lines}",
      "{shard.coverage.gaps(now).size}",
    ])
  }

  rows
}

fn gap_section(shard: Shard, now: Moment) -> Text {
  claim shard.coverage.gaps(now).is_empty()
    or result.ends_with(unicode.format_table(gap_rows(shard, now), []))

  title = "Gaps on {shard.interface}\n"
  title + table_or_none(gap_rows(shard, now), [])
}

fn gap_rows(shard: Shard, now: Moment) -> List<Row> {
  // Below the headings, there's one row for each gap, with its interface, start and end.
  claim result.size == 1 + shard.coverage.gaps(now).size
  claim every index, gap in shard.coverage.gaps(now) {
    shows_span(result[1 + index], shard.interface, gap.span.start, gap.span.end)
  }

  gaps = shard.coverage.gaps(now)
  var rows: List<Row> = [["interface", "start", "end", "cause"]]
  for index, gap in gaps {
    is_open = shard.coverage.state is :down(_) and index == gaps.size - 1
    rows.push([shard.interface, stamp(gap.span.start), stamp(gap.span.end), describe(gap, is_open)])
  }

  rows
}

spec fn shows_span(row: Row, interface: Str, start: Moment, end: Moment) -> Bool {
  row.size >= 3
    and row[0] == interface
    and row[1] == time.format_ms(start)
    and row[2] == time.format_ms(end)
}

fn describe(gap: Gap, is_open: Bool) -> Text {
  if is_open { "{gap.cause.describe()} (still down)" } else { gap.cause.describe() }
}

// The report on a window of a history. `top` limits how many flows are listed.
pub fn render_history(rate: Rate, summary: Summary, top: Int?) -> Text {
  flows = if top is some(count) {
    flow_table(
      Map.of(by_bytes(summary.totals).first_items(count), entry => (entry.key, entry.value))
    )
  } else {
    flow_table(summary.totals)
  }

  sections: List<Text> = [
    "History report\n" + rate_line(rate),
    "Flows\n" + flows,
    "Interfaces\n"
      + table_or_none(summary_rows(summary), [:left, :left, :left, :right, :right, :right]),
  ]

  gap_sections = summary.interfaces.map((name, interface) => {
    "Gaps on {name}\n" + table_or_none(listed_gap_rows(name, interface.timeline.gaps), [])
  })

  last_sections: List<Text> = if summary.earlier.is_empty() {
    []
  } else {
    ["Earlier slices, not counted\n" + earlier_table(summary.earlier)]
  }

  (sections + gap_sections + last_sections).join("\n")
}

fn summary_rows(summary: Summary) -> List<Row> {
  var rows: List<Row> = [["interface", "from", "until", "packets", "bytes", "gaps"]]
  for name, interface in summary.interfaces {
    extent = interface.timeline.extent
    rows.push([
      name,
      extent.map(span => stamp(span.start)) else "-",
      extent.map(span => stamp(span.end)) else "-",
      "{interface.total.packets}",
      "{interface.total.bytes}",
      "{interface.timeline.gaps.size}",
    ])
  }

  rows
}

fn listed_gap_rows(interface: Str, gaps: [ListedGap]) -> List<Row> {
  var rows: List<Row> = [["interface", "start", "end", "cause"]]
  for gap in gaps {
    rows.push([interface, stamp(gap.span.start), stamp(gap.span.end), gap.cause])
  }

  rows
}

fn earlier_table(slices: [EarlierSlice]) -> Text {
  var rows: List<Row> = [["interface", "start", "end", "packets", "bytes"]]
  for earlier in slices {
    rows.push([
      earlier.slice.interface,
      stamp(earlier.slice.span.start),
      stamp(earlier.slice.span.end),
      "{earlier.total.packets}",
      "{earlier.total.bytes}",
    ])
  }

  unicode.format_table(rows, [:left, :left, :left, :right, :right])
}

// The first row has the headings.
fn table_or_none(rows: [Row], alignments: [unicode.Align]) -> Text {
  if rows.size == 1 { "none\n" } else { unicode.format_table(rows, alignments) }
}

// Every time has three decimal places, so that they line up and sort.
fn stamp(moment: Moment) -> Text { time.format_ms(moment) }
