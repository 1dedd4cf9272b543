// Adds up one window of a history, a line at a time, and keeps nothing of the rest.
import ./flow { Flow }
import ./history { Line }
import ./ledger { Total }
import ./timeline { Timeline, Window }

pub data Query { window: Window, interface: Text? = none }

pub data InterfaceSummary { timeline: Timeline, total: Total = Total {} }

pub table LineProblem | message: LogLine {
  malformed           | "is malformed"
  too_large           | "makes a total too large"
}

type Place = between_records | in_counted_slice(interface: Text) | in_other_slice

pub type Summary {
  query: Query,
  place: Place = :between_records,
  pub readonly totals: Map<Flow, Total> = Map(),
  pub readonly interfaces: Map<Text, InterfaceSummary> = Map(),
}

pub fn Summary.new(query: Query) -> Summary { Summary { query } }

// A slice's lines count as they come, so the caller has to leave out one that's unfinished.
pub fn Summary.add(edit self, line: Line) {
  match (@place, line) {
    (:between_records, :slice(interface, span)) => {
      @place = :in_other_slice
      if not @query.includes(interface) { return }
      @timeline(interface).add_slice(span)
      if @query.window.counts(span) { @place = :in_counted_slice(interface) }
    }
    (:between_records, :gap(interface, span, cause)) => {
      if @query.includes(interface) { @timeline(interface).add_gap(span, cause) }
    }
    (:in_counted_slice(interface), :flow(flow, total)) => {
      add_to(edit @interfaces[interface].total, total)
      add_to(edit @totals.get_or_insert(flow, Total {}), total)
    }
    (:in_other_slice, :flow(_, _)) => {}
    (:in_counted_slice(_) | :in_other_slice, :end) => @place = :between_records
    else => fail LineProblem.malformed
  }
}

// Call this after the last line. Fails if that's in the middle of a slice.
pub fn Summary.finish(edit self) {
  if @place is not :between_records { fail LineProblem.malformed }
  for _, edit interface in @interfaces { interface.timeline.finish() }
}

fn Query.includes(self, interface: Str) -> Bool { @interface is none or @interface == interface }

fn Summary.timeline(edit self, interface: Str) -> edit Timeline {
  window = @query.window
  @interfaces.get_or_insert(interface, InterfaceSummary { timeline: Timeline.new(window) }).timeline
}

fn add_to(edit total: Total, more: Total) {
  total = Total {
    packets: total.packets.checked_add(more.packets) else fail LineProblem.too_large,
    bytes: total.bytes.checked_add(more.bytes) else fail LineProblem.too_large,
  }
}
