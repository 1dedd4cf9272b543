// The lines and tables that a run's report and a history's report both have.
import addr
import time
import unicode { Align }
import ./flow { Flow }
import ./gap { ListedGap }
import ./sampling { Rate }
import ./span { Span }
import ./total { Total }

pub type Row = List<Text>

const flow_alignments: [Align] = [:left, :left, :left, :right, :right]
pub const interface_alignments: [Align] = [:left, :left, :left, :right, :right, :right]

pub fn rate_line(rate: Rate) -> Text {
  "1 in {rate} flows is sampled. Totals aren't scaled up, and gaps aren't filled.\n"
}

// `top` limits how many flows are listed.
pub fn flow_table(totals: Map<Flow, Total>, top: Int? = none) -> Text {
  claim if top is none and not totals.is_empty() {
    result == unicode.format_table(flow_rows(totals, none), flow_alignments)
  }

  table_or_none(flow_rows(totals, top), flow_alignments)
}

// The flows with the most bytes come first, and ties are in the order that they were first seen.
fn by_bytes(totals: Map<Flow, Total>) -> List<MapEntry<Flow, Total>> {
  totals.entry_list().sorted_by(entry => -entry.value.bytes)
}

fn flow_rows(totals: Map<Flow, Total>, top: Int?) -> List<Row> {
  // Below the headings, there's one row for each flow, with its exact total, and no other.
  claim if top is none { result.size == 1 + totals.size }
  claim if top is none {
    every flow, total in totals {
      any row in result[1..] { shows_total(row, flow, total) }
    }
  }

  var rows: List<Row> = [["protocol", "endpoint", "endpoint", "packets", "bytes"]]
  var entries = by_bytes(totals)
  if top is some(count) { entries.truncate(count) }
  for done, entry in entries {
    invariant rows.size == 1 + done
    invariant every at in 0..done {
      shows_total(rows[at + 1], entries[at].key, entries[at].value)
    }

    flow = entry.key
    total = entry.value
    rows.push([flow.protocol.name, "{flow.low}", "{flow.high}", "{total.packets}", "{total.bytes}"])
  }

  rows
}

spec fn shows_total(row: Row, flow: Flow, total: Total) -> Bool {
  row.size == 5
    and row[0] == flow.protocol.name
    and row[1] == addr.endpoint_text(flow.low)
    and row[2] == addr.endpoint_text(flow.high)
    and row[3] == signed_decimal(total.packets)
    and row[4] == signed_decimal(total.bytes)
}

pub fn gap_section(interface: Str, gaps: [ListedGap]) -> Text {
  claim gaps.is_empty() or result.ends_with(unicode.format_table(gap_rows(interface, gaps), []))

  "Gaps on {interface}\n" + table_or_none(gap_rows(interface, gaps), [])
}

fn gap_rows(interface: Str, gaps: [ListedGap]) -> List<Row> {
  // Below the headings, there's one row for each gap, with its interface, start and end.
  claim result.size == 1 + gaps.size
  claim every index, gap in gaps { shows_span(result[1 + index], interface, gap.span) }

  var rows: List<Row> = [["interface", "start", "end", "cause"]]
  for gap in gaps {
    rows.push([interface, stamp(gap.span.start), stamp(gap.span.end), gap.cause])
  }

  rows
}

pub spec fn shows_span(row: Row, interface: Str, span: Span) -> Bool {
  row.size >= 3
    and row[0] == interface
    and row[1] == time.format_ms(span.start)
    and row[2] == time.format_ms(span.end)
}

// The first row has the headings.
pub fn table_or_none(rows: [Row], alignments: [Align]) -> Text {
  if rows.size == 1 { "none\n" } else { unicode.format_table(rows, alignments) }
}

// Every time has three decimal places, so that they line up and sort.
pub fn stamp(moment: Moment) -> Text { time.format_ms(moment) }
