// How far a run has captured one interface's traffic, and the gaps on the way.
import ./gap { Cause, Gap }
import ./span { Span }

pub type State =
  | starting  // The first child isn't ready yet.
  | capturing
  | down(Cause)  // A gap is open, and it began at `until`.

pub type Coverage {
  pub readonly state: State,
  pub readonly from: Moment,
  pub readonly until: Moment,
  pub readonly closed_gaps: List<Gap>,
  // For each of these, one child said that it had written everything.
  confirmed: ProofOnly<List<Span>>,
}
  // No time goes missing in silence.
  claim every time: Moment {
    if @from <= time < @until {
      is_in_span(@confirmed, time) or is_in_gap(@closed_gaps, time)
    }
  }

spec fn is_in_span(spans: [Span], time: Moment) -> Bool {
  any span in spans { span.start <= time < span.end }
}

spec fn is_in_gap(gaps: [Gap], time: Moment) -> Bool {
  any gap in gaps { gap.span.start <= time < gap.span.end }
}

pub fn Coverage.new(now: Moment) -> Coverage {
  claim result.state is :starting and result.from == now and result.until == now
  claim result.closed_gaps.is_empty() and result.confirmed.is_empty()

  Coverage { state: :starting, from: now, until: now, closed_gaps: [], confirmed: proof_only([]) }
}

// A child has been capturing since `time`. It's a new one, or the clock has jumped.
pub fn Coverage.resume(edit self, time: Moment) {
  require @state is not :capturing

  claim @state is :capturing and @until == time and @confirmed == old @confirmed
  claim if old @state is :down(cause) {
    @closed_gaps == old @closed_gaps + [Gap { span: Span(old @until, time), cause }]
      and @from == old @from
  } else {
    @closed_gaps == old @closed_gaps and @from == time
  }

  if @state is :down(cause) {
    @closed_gaps.push(Gap { span: Span(@until, time), cause })
  } else {
    @from = time
  }

  @until = time
  @state = :capturing
}

// The child has written everything up to `time`.
pub fn Coverage.confirm(edit self, time: Moment) {
  require @state is :capturing

  claim @confirmed == old @confirmed + [Span(old @until, time)] and @until == time
  claim @state is :capturing and @closed_gaps == old @closed_gaps and @from == old @from

  @confirmed = proof_only(@confirmed + [Span(@until, time)])
  @until = time
}

// Opens a gap at the last confirmed time. If one is open already, it goes on, with its first cause.
pub fn Coverage.interrupt(edit self, cause: Cause) {
  claim @state == if old @state is :down(_) { old @state } else { :down(cause) }
  claim identical(self, Coverage { ..old self, state: @state })

  if @state is not :down(_) { @state = :down(cause) }
}

// Returns every gap, oldest first. One that's still open is last, and ends at `now`.
pub fn Coverage.gaps(self, now: Moment) -> List<Gap> {
  // Past `until`, a child that's up has just not written its next batch yet.
  claim every time: Moment {
    if @from <= time < (if @state is :down(_) { now } else { @until }) {
      is_in_span(@confirmed, time) or is_in_gap(result, time)
    }
  }

  claim if @state is :down(cause) {
    result == @closed_gaps + [Gap { span: Span(@until, now), cause }]
  } else {
    result == @closed_gaps
  }

  :down(cause) = @state else return @closed_gaps
  @closed_gaps + [Gap { span: Span(@until, now), cause }]
}
