// Adds up one window of a history, a line at a time, and keeps nothing of the rest.
import ./flow { Flow }
import ./history { InterfaceSpan, Line }
import ./timeline { Timeline, Window }
import ./total { Total }

pub data Query { window: Window, interface: Text? = none }

pub data InterfaceSummary { timeline: Timeline, total: Total = Total {} }

pub table LineProblem | message: LogLine {
  malformed           | "is malformed"
  too_large           | "makes a total too large"
}

// A flow line, and the slice that it's in.
pub data Figure { slice: InterfaceSpan, flow: Flow, total: Total }

// A slice that starts before the window and reaches into it, with its whole totals.
pub data EarlierSlice { slice: InterfaceSpan, total: Total = Total {} }

pub type Summary {
  query: Query,
  open_slice: InterfaceSpan? = none,  // The slice whose `end` hasn't come yet.
  pub readonly totals: Map<Flow, Total> = Map(),
  pub readonly interfaces: Map<Text, InterfaceSummary> = Map(),
  pub readonly earlier: List<EarlierSlice> = [],
  figures: ProofOnly<List<Figure>> = proof_only([]),  // All of them, in the window or not.
}
  // Each total is exactly the sum of its flow's lines, in the slices that start in the window.
  claim every flow: Flow {
    (@totals.get(flow) else Total {}).packets == packets_in(@figures, @query, flow)
  }
  claim every flow: Flow {
    (@totals.get(flow) else Total {}).bytes == bytes_in(@figures, @query, flow)
  }

  // No slice reaches into the window unseen.
  claim every name, interface in @interfaces {
    interface.timeline.window == @query.window
      and interface.timeline.last_end is not none
      and every span in interface.timeline.slices {
        if @query.window.from is some(from) and span.start < from < span.end {
          any row in @earlier { row.slice.interface == name and row.slice.span == span }
        }
      }
  }

spec fn is_wanted(figure: Figure, query: Query, flow: Flow) -> Bool {
  figure.flow == flow
    and (if query.interface is some(name) { figure.slice.interface == name })
    and query.window.has(figure.slice.span.start)
}

spec fn packets_in(figures: [Figure], query: Query, flow: Flow) -> Int {
  figures.sum(figure => if is_wanted(figure, query, flow) { figure.total.packets } else { 0 })
}

spec fn bytes_in(figures: [Figure], query: Query, flow: Flow) -> Int {
  figures.sum(figure => if is_wanted(figure, query, flow) { figure.total.bytes } else { 0 })
}

// Wherever a window is cut in two, no line is lost, and none is in both parts.
pub proof fn adjoining_windows_add_up(figures: [Figure], whole: Query, cut: Moment, flow: Flow) {
  require whole.window.has(cut)

  spec first = Query { ..whole, window: Window { from: whole.window.from, to: cut } }
  spec second = Query { ..whole, window: Window { from: cut, to: whole.window.to } }
  claim packets_in(figures, first, flow) + packets_in(figures, second, flow)
    == packets_in(figures, whole, flow)
  claim bytes_in(figures, first, flow) + bytes_in(figures, second, flow)
    == bytes_in(figures, whole, flow)
}

pub fn Summary.new(query: Query) -> Summary { Summary { query } }

// A slice's lines count as they come, so the caller has to leave out one that's unfinished.
pub fn Summary.add(edit self, line: Line) {
  claim if succeeds and line is :flow(flow, total) {
    old @open_slice is some(slice) and @figures == old @figures + [Figure { slice, flow, total }]
  } else {
    @figures == old @figures
  }

  claim if succeeds and line is :slice(slice) { @open_slice == slice }
  claim if line is :flow(_, _) { @open_slice == old @open_slice }
  claim @query == old @query

  match (@open_slice, line) {
    (none, :slice(slice)) => {
      if @query.includes(slice.interface) { @timeline(slice.interface).add_slice(slice.span) }
      if @query.lists_as_earlier(slice) { @earlier.push(EarlierSlice { slice }) }
      @open_slice = slice
    }
    (none, :gap(gap, cause)) => {
      if @query.includes(gap.interface) { @timeline(gap.interface).add_gap(gap.span, cause) }
    }
    (some(slice), :flow(flow, total)) => {
      if @query.includes(slice.interface) and @query.window.counts(slice.span) {
        add_to(edit @interfaces[slice.interface].total, total)
        add_to(edit @totals.get_or_insert(flow, Total {}), total)
      } else if @query.lists_as_earlier(slice) {
        add_to(edit @earlier[@earlier.size - 1].total, total)
      }

      @figures = proof_only(@figures + [Figure { slice, flow, total }])
    }
    (some(_), :end) => @open_slice = none
    else => fail LineProblem.malformed
  }
}

// Call this after each file's last line. Fails if that's in the middle of a slice.
pub fn Summary.end_file(self) {
  if @open_slice is not none { fail LineProblem.malformed }
}

// Call this after the last file.
pub fn Summary.finish(edit self) {
  // Each moment of a window with both ends is in a counted slice, a gap or an earlier slice.
  claim every name, interface in @interfaces, time: Moment {
    if @query.window.from is some(from) and @query.window.to is some(to) and from <= time < to {
      any span in interface.timeline.slices { from <= span.start <= time < span.end }
        or timeline.is_in_gap(interface.timeline.gaps, time)
        or any row in @earlier {
          row.slice.interface == name and row.slice.span.start <= time < row.slice.span.end
        }
    }
  }

  for _, edit interface in @interfaces { interface.timeline.finish() }
}

fn Query.includes(self, interface: Str) -> Bool { @interface is none or @interface == interface }

fn Query.lists_as_earlier(self, slice: InterfaceSpan) -> Bool {
  @window.begins_inside(slice.span) and @includes(slice.interface)
}

fn Summary.timeline(edit self, interface: Str) -> edit Timeline {
  window = @query.window
  @interfaces.get_or_insert(interface, InterfaceSummary { timeline: Timeline.new(window) }).timeline
}

fn add_to(edit total: Total, more: Total) {
  total = total.checked_add(more) else fail LineProblem.too_large
}
