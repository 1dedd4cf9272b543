// Compares summaries with a plain model, which holds the whole history and works from its rules.
import ./gap { ListedGap }
import ./history_samples { Ms, Name, Port, query_of }
import ./samples { at, span, tcp }

type Kind = slice(List<(Port, u8)>) | gap
data Entry { interface: Name, start: Ms, end: Ms, kind: Kind }

fn flow_to(port: Port) -> Flow { tcp("10.0.0.1:1", "10.0.0.2:{port}").flow() }

fn on_eth0(start: Ms, end: Ms) -> InterfaceSpan {
  InterfaceSpan { interface: "eth0", span: span(start, end) }
}

fn Entry.interface_span(self) -> InterfaceSpan {
  InterfaceSpan { interface: @interface.name, span: span(@start, @end) }
}

fn summarize(entries: [Entry], from: Ms?, to: Ms?, only: Name? = none) -> Summary {
  var summary = Summary.new(query_of(from, to, only))
  for entry in entries {
    :slice(flows) = entry.kind else {
      summary.add(:gap(entry.interface_span(), "went silent"))
      continue
    }

    summary.add(:slice(entry.interface_span()))
    for (port, bytes) in flows {
      summary.add(:flow(flow_to(port), Total { packets: 1, bytes }))
    }

    summary.add(:end)
  }

  summary.finish()
  summary
}

fn counted_slices(entries: [Entry], from: Ms?, to: Ms?) -> List<Entry> {
  entries.filter(entry => entry.kind is :slice(_) and (from else -1) <= entry.start < (to else 99))
}

fn flows_of(entries: [Entry]) -> List<(Port, u8)> {
  entries.flat_map(entry => if entry.kind is :slice(flows) { flows } else { [] })
}

fn total_of_flows(flows: [(Port, u8)]) -> Total {
  Total { packets: flows.size, bytes: flows.sum(flow => Int(flow.1)) }
}

// The entries are one interface's.
fn model_gaps(entries: [Entry], from: Ms?, to: Ms?) -> List<(Int, Int, Text)> {
  var gaps = List<(Int, Int, Text)>()
  if from is some(ms) and ms < entries[0].start {
    gaps.push((ms, entries[0].start, "not recorded"))
  }

  for index, entry in entries {
    if index > 0 and entries[index - 1].end != entry.start {
      gaps.push((entries[index - 1].end, entry.start, "not recorded"))
    }

    if entry.kind is :gap { gaps.push((entry.start, entry.end, "went silent")) }
  }

  last_end = entries[entries.size - 1].end
  if to is some(ms) and ms > last_end { gaps.push((last_end, ms, "not recorded")) }
  gaps.filter(gap => min(gap.0, gap.1) < (to else 99) and max(gap.0, gap.1) > (from else -1))
}

test "a summary agrees with the model" (all: List<Entry>, from: Ms?, to: Ms?, only: Name?) {
  summary = summarize(all, from, to, only)
  entries = all.filter(entry => only is none or only == entry.interface)

  flows = flows_of(counted_slices(entries, from, to))
  expect summary.totals.map((flow, total) => (flow, total))
    == Set.of(flows.map(flow => flow.0))
      .map(port => (flow_to(port), total_of_flows(flows.filter(flow => flow.0 == port))))

  earlier = entries.filter(entry => {
    entry.kind is :slice(_) and from is some(ms) and entry.start < ms and entry.end > ms
  })

  expect summary.earlier == earlier.map(entry => EarlierSlice {
    slice: entry.interface_span(),
    total: total_of_flows(flows_of([entry])),
  })

  expect summary.interfaces.keys()
    == Set.of(entries.map(entry => entry.interface)).map(name => copy name.name)

  for name, interface in summary.interfaces {
    own = entries.filter(entry => entry.interface.name == name)
    slices = counted_slices(own, from, to)
    gaps = model_gaps(own, from, to)
    times: List<Int> =
      slices.flat_map(slice => [Int(slice.start), slice.end]) + gaps.flat_map(gap => [gap.0, gap.1])

    expect interface.total == total_of_flows(flows_of(slices))
    expect interface.timeline.gaps
      == gaps.map(gap => ListedGap { span: span(gap.0, gap.1), cause: gap.2 })
    expect interface.timeline.extent
      == times.min().map(least => span(least, times.max() else least))
  }
}

test "adjoining windows add up to the whole history" (entries: List<Entry>, a: Ms, b: Ms) {
  var sum = Map<Flow, Total>()
  for part in [
    summarize(entries, none, min(a, b)),
    summarize(entries, min(a, b), max(a, b)),
    summarize(entries, max(a, b), none),
  ] {
    for flow, total in part.totals {
      edit so_far = sum.get_or_insert(flow, Total {})
      so_far.packets += total.packets
      so_far.bytes += total.bytes
    }
  }

  expect sum == summarize(entries, none, none).totals
}

test "a line that's out of place is malformed, even on an interface that's left out" {
  slice = Line.slice(on_eth0(0, 1))
  lines: List<Line> = each(
    [:end],
    [:flow(flow_to(1), Total {})],
    [slice, slice],
    [slice, :gap(on_eth0(1, 2), "went silent")],
  )

  var summary = Summary.new(Query { window: Window {}, interface: each("eth0", "eth1") })
  for line in lines[..lines.size - 1] { summary.add(line) }
  expect summary.add(lines[lines.size - 1]) fails :malformed
}

test "a total that doesn't fit is refused" {
  var summary = Summary.new(Query { window: Window { from: each(none, at(1)) } })
  summary.add(:slice(on_eth0(0, 2)))
  summary.add(:flow(flow_to(1), Total { packets: i128.max_value(), bytes: i128.max_value() }))
  more = each(Total { packets: 1 }, Total { bytes: 1 })
  expect summary.add(:flow(flow_to(each(1, 2)), more)) fails :too_large
}
