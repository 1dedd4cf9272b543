// The report on a run, as it stands or at its end.
import unicode
import ./gap { ListedGap }
import ./ledger { Ledger }
import ./report_tables {
  Row, flow_table, gap_section, interface_alignments, rate_line, shows_span, stamp,
}
import ./sampling { Rate }
import ./shard { Shard }
import ./span { Span }

// This has the rate and not the Sampler, so that the key can't reach a report.
pub data Heading { stage: Stage, started: Moment, now: Moment, rate: Rate }

pub table Stage | title: Str {
  interim       | "Interim report"
  final         | "Final report"
}

pub fn render(heading: Heading, ledger: Ledger, shards: [Shard]) -> Text {
  claim result.contains(flow_table(ledger.totals))
  claim result.contains(interface_table(ledger, shards, heading.now))
  claim every shard in shards {
    result.contains(gap_section(shard.interface, listed_gaps(shard, heading.now)))
  }

  sections: List<Text> = [
    "{heading.stage.title}, from {stamp(heading.started)} to {stamp(heading.now)}\n"
      + rate_line(heading.rate),
    "Flows\n" + flow_table(ledger.totals),
    "Interfaces\n" + interface_table(ledger, shards, heading.now),
  ]

  all_sections =
    sections + shards.map(shard => gap_section(shard.interface, listed_gaps(shard, heading.now)))
  proof joined_text_has_each_part(all_sections, "\n")
  proof text_has_its_ending("Flows\n", flow_table(ledger.totals))
  prove all_sections[2].contains(interface_table(ledger, shards, heading.now))
  all_sections.join("\n")
}

proof fn text_has_its_ending(start: [u8], ending: [u8]) { claim (start + ending).contains(ending) }

proof fn joined_text_has_each_part(parts: [Text], separator: Str) {
  claim every part in parts { parts.join(separator).contains(part) }
}

fn interface_table(ledger: Ledger, shards: [Shard], now: Moment) -> Text {
  claim result == unicode.format_table(interface_rows(ledger, shards, now), interface_alignments)

  unicode.format_table(interface_rows(ledger, shards, now), interface_alignments)
}

fn interface_rows(ledger: Ledger, shards: [Shard], now: Moment) -> List<Row> {
  claim result.size == 1 + shards.size
  claim every index, shard in shards {
    shows_span(result[1 + index], shard.interface, Span(shard.coverage.from, shard.coverage.until))
  }

  var rows: List<Row> = [["interface", "from", "until", "lines", "repeats", "gaps"]]
  for shard in shards {
    rows.push([
      shard.interface,
      stamp(shard.coverage.from),
      stamp(shard.coverage.until),
      "{ledger.lines_counted(shard.interface)}",
      "{shard.repeated_lines}",
      "{shard.coverage.gaps(now).size}",
    ])
  }

  rows
}

fn listed_gaps(shard: Shard, now: Moment) -> List<ListedGap> {
  // Each gap is listed once, with its own start and end.
  claim result.size == shard.coverage.gaps(now).size
  claim every index, gap in shard.coverage.gaps(now) { result[index].span == gap.span }

  var gaps = shard.coverage.gaps(now).map(gap => gap.listed())
  if shard.coverage.state is :down(_) { gaps[gaps.size - 1].cause.add(" (still down)") }
  gaps
}
