// What a window shows of one interface's time: how far it reaches, and the gaps on the way.
import ./history { Span }

// An end that's none sets no limit.
pub data Window { from: Moment? = none, to: Moment? = none }

pub fn Window.counts(self, slice: Span) -> Bool {
  (@from is none or @from is some(from) and from <= slice.start)
    and (@to is none or @to is some(to) and slice.start < to)
}

fn Window.lists(self, gap: Span) -> Bool {
  (@from is none or @from is some(from) and from < gap.later())
    and (@to is none or @to is some(to) and gap.earlier() < to)
}

pub data ListedGap { span: Span, cause: Text }

const not_recorded = "not recorded"

pub type Timeline {
  window: Window,
  last_end: Moment? = none,           // Where the latest slice or gap ended, in the window or not.
  pub readonly extent: Span? = none,  // From the earliest time that's shown to the latest.
  pub readonly gaps: List<ListedGap> = [],
}

pub fn Timeline.new(window: Window) -> Timeline { Timeline { window } }

pub fn Timeline.add_slice(edit self, span: Span) {
  @skip_to(span.start)
  if @window.counts(span) { @show(span) }
  @last_end = span.end
}

pub fn Timeline.add_gap(edit self, span: Span, cause: Str) {
  @skip_to(span.start)
  @list(span, cause)
  @last_end = span.end
}

// Call this after the last slice or gap.
pub fn Timeline.finish(edit self) {
  if @last_end is some(end) and @window.to is some(to) and end < to { @skip_to(to) }
}

// The history has nothing between where it had got to and `time`.
fn Timeline.skip_to(edit self, time: Moment) {
  if @last_end is some(end) {
    if end != time { @list(Span { start: end, end: time }, not_recorded) }
  } else if @window.from is some(from) and from < time {
    @list(Span { start: from, end: time }, not_recorded)
  }

  @last_end = time
}

fn Timeline.list(edit self, span: Span, cause: Str) {
  if not @window.lists(span) { return }
  @gaps.push(ListedGap { span, cause })
  @show(span)
}

fn Timeline.show(edit self, span: Span) {
  shown = @extent else Span { start: span.start, end: span.start }
  @extent = Span { start: min(shown.start, span.earlier()), end: max(shown.end, span.later()) }
}
