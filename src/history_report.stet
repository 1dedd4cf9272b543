// The report on a window of a history.
import unicode
import ./report_tables {
  Row, flow_table, gap_section, interface_alignments, rate_line, stamp, table_or_none,
}
import ./sampling { Rate }
import ./summary { EarlierSlice, Summary }

// `top` limits how many flows are listed.
pub fn render(rate: Rate, summary: Summary, top: Int?) -> Text {
  var sections: List<Text> = [
    "History report\n" + rate_line(rate),
    "Flows\n" + flow_table(summary.totals, top),
    "Interfaces\n" + interface_table(summary),
  ]

  for name, interface in summary.interfaces {
    sections.push(gap_section(name, interface.timeline.gaps))
  }

  if not summary.earlier.is_empty() {
    sections.push("Earlier slices, not counted\n" + earlier_table(summary.earlier))
  }

  sections.join("\n")
}

fn interface_table(summary: Summary) -> Text {
  var rows: List<Row> = [["interface", "from", "until", "packets", "bytes", "gaps"]]
  for name, interface in summary.interfaces {
    extent = interface.timeline.extent
    rows.push([
      name,
      extent.map(span => stamp(span.start)) else "-",
      extent.map(span => stamp(span.end)) else "-",
      "{interface.total.packets}",
      "{interface.total.bytes}",
      "{interface.timeline.gaps.size}",
    ])
  }

  table_or_none(rows, interface_alignments)
}

fn earlier_table(slices: [EarlierSlice]) -> Text {
  var rows: List<Row> = [["interface", "start", "end", "packets", "bytes"]]
  for earlier in slices {
    rows.push([
      earlier.slice.interface,
      stamp(earlier.slice.span.start),
      stamp(earlier.slice.span.end),
      "{earlier.total.packets}",
      "{earlier.total.bytes}",
    ])
  }

  unicode.format_table(rows, [:left, :left, :left, :right, :right])
}
