// A stretch of time, such as a slice's or a gap's.

// Times are as the clock gave them, so if it was set back, a span may end before it starts.
pub data Span { start: Moment, end: Moment }

pub fn Span.new(start: Moment, end: Moment) -> Span { Span { start, end } }

pub fn Span.earlier(self) -> Moment { min(@start, @end) }
pub fn Span.later(self) -> Moment { max(@start, @end) }
