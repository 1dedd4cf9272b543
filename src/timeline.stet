// What a window shows of one interface's time: how far it reaches, and the gaps on the way.
import ./gap { ListedGap }
import ./span { Span }

// An end that's none sets no limit.
pub data Window { from: Moment? = none, to: Moment? = none }

pub fn Window.counts(self, slice: Span) -> Bool {
  (@from is none or @from is some(from) and from <= slice.start)
    and (@to is none or @to is some(to) and slice.start < to)
}

// Such a slice isn't counted, though some of its traffic may have passed in the window.
pub fn Window.begins_inside(self, slice: Span) -> Bool {
  @from is some(from) and slice.start < from < slice.end
}

fn Window.lists(self, gap: Span) -> Bool {
  (@from is none or @from is some(from) and from < gap.later())
    and (@to is none or @to is some(to) and gap.earlier() < to)
}

const not_recorded = "not recorded"

pub type Timeline {
  pub readonly window: Window,
  // Where the latest slice or gap ended, in the window or not.
  pub readonly last_end: Moment? = none,
  pub readonly extent: Span? = none,  // From the earliest time that's shown to the latest.
  pub readonly gaps: List<ListedGap> = [],
  // All of them, in the window or not.
  pub readonly slices: ProofOnly<List<Span>> = proof_only([]),
}
  // Time that the history lacks is never shown as captured.
  claim every time: Moment {
    if @extent is some(shown) and shown.start <= time < shown.end {
      is_in_slice_either_way(@slices, time) or is_in_gap(@gaps, time)
    }
  }

  // Nor does any of the window go missing between what's shown and where the history has got.
  claim every time: Moment {
    if @window.has(time) and @last_end is some(end) and @extent is some(shown) {
      if shown.start <= time < end or end <= time < shown.end {
        is_in_slice_either_way(@slices, time) or is_in_gap(@gaps, time)
      }
    }
  }

  // If the window has a start, each moment from there to where the history has got is in a listed
  // gap or a slice that runs forward.
  claim every time: Moment {
    if @window.from is not none and @window.has(time) and @last_end is some(end) and time < end {
      is_in_forward_slice(@slices, time) or is_in_gap(@gaps, time)
    }
  }

  // Nothing is shown before the first slice or gap, and what's shown is never all outside the
  // window.
  claim if @extent is some(shown) {
    @last_end is not none
      and (if @window.from is some(from) { from <= shown.end })
      and (if @window.to is some(to) { shown.start < to })
  }

pub spec fn Window.has(self, time: Moment) -> Bool {
  (if @from is some(from) { from <= time }) and (if @to is some(to) { time < to })
}

pub spec fn is_in_forward_slice(slices: [Span], time: Moment) -> Bool {
  any slice in slices { slice.start <= time < slice.end }
}

// After a correction of the clock, a slice may run backward.
spec fn is_in_slice_either_way(slices: [Span], time: Moment) -> Bool {
  any slice in slices { is_between_ends(slice, time) }
}

pub spec fn is_in_gap(gaps: [ListedGap], time: Moment) -> Bool {
  any gap in gaps { is_between_ends(gap.span, time) }
}

spec fn is_between_ends(span: Span, time: Moment) -> Bool {
  span.start <= time < span.end or span.end <= time < span.start
}

pub fn Timeline.new(window: Window) -> Timeline { Timeline { window } }

pub fn Timeline.add_slice(edit self, span: Span) {
  claim @slices == old @slices + [span]

  @skip_to(span.start)
  if @window.counts(span) { @extent = widened(@extent, span) }
  @last_end = span.end
  @slices = proof_only(@slices + [span])
}

pub fn Timeline.add_gap(edit self, span: Span, cause: Str) {
  claim @slices == old @slices

  @skip_to(span.start)
  @pass_gap(span, cause)
}

// Call this after the last slice or gap.
pub fn Timeline.finish(edit self) {
  // Each moment of a window with both ends is in a slice, or in a gap that's listed.
  claim every time: Moment {
    if @window.from is some(from) and @window.to is some(to) and from <= time < to {
      @last_end is none or is_in_forward_slice(@slices, time) or is_in_gap(@gaps, time)
    }
  }

  claim @slices == old @slices

  if @last_end is some(end) and @window.to is some(to) and end < to { @skip_to(to) }
}

// The history has nothing between where it had got to and `time`.
fn Timeline.skip_to(edit self, time: Moment) {
  claim @last_end == time and @slices == old @slices and @window == old @window

  if @last_end is none { @last_end = min(@window.from else time, time) }
  if @last_end is some(end) and end != time { @pass_gap(Span(end, time), not_recorded) }
}

fn Timeline.pass_gap(edit self, span: Span, cause: Str) {
  proved require @last_end == span.start

  claim @last_end == span.end and @slices == old @slices and @window == old @window

  if @window.lists(span) {
    @gaps.push(ListedGap { span, cause })
    @extent = widened(@extent, span)
  }

  @last_end = span.end
}

fn widened(extent: Span?, span: Span) -> Span {
  shown = extent else Span(span.start, span.start)
  Span { start: min(shown.start, span.earlier()), end: max(shown.end, span.later()) }
}
