// Cuts one interface's counted lines into slices, and keeps them and its gaps until the next save.
import ./flow { Flow }
import ./gap { Gap }
import ./history { Record, TimeSlice }
import ./lines { FlowLine }
import ./span { Span }
import ./total { Total, add_to_flow }

pub type Recorder {
  finished: List<Record> = [],
  open: TimeSlice? = none,  // The batches that have been confirmed since the last of those.
  // The lines that have been counted since then.
  pub readonly unconfirmed: Map<Flow, Total> = Map(),
  has_given_records: Bool = false,  // Whether any save has taken one.
}

pub type Measure = packets | bytes

pub spec fn amount(totals: Map<Flow, Total>, flow: Flow, measure: Measure) -> Int {
  total = totals.get(flow) else Total {}
  if measure is :packets { total.packets } else { total.bytes }
}

pub spec fn amount_in(records: [Record], flow: Flow, measure: Measure) -> Int {
  records.sum(record => if record is :slice(slice) {
    amount(slice.totals, flow, measure)
  } else {
    0
  })
}

// How much of a flow has been counted, and not yet taken for a save.
pub spec fn Recorder.held(self, flow: Flow, measure: Measure) -> Int {
  amount_in(@finished, flow, measure)
    + (if @open is some(slice) { amount(slice.totals, flow, measure) } else { 0 })
    + amount(@unconfirmed, flow, measure)
}

pub fn Recorder.new() -> Recorder {
  claim every flow: Flow, measure: Measure { result.held(flow, measure) == 0 }

  Recorder {}
}

pub fn Recorder.count(edit self, line: FlowLine) {
  add_to_flow(edit @unconfirmed, line.header.flow(), line.total())
}

// The lines since the last confirmed time are all the traffic of this batch.
pub fn Recorder.confirm(edit self, batch: Span) {
  claim every flow: Flow, measure: Measure {
    @held(flow, measure) == (old self).held(flow, measure)
  }

  totals = replace(edit @unconfirmed, Map())
  if edit @open is some(slice) {
    add_all(edit slice.totals, totals)
    slice.span.end = batch.end
  } else {
    @open = TimeSlice { span: batch, totals }
  }
}

// A gap has opened. Its lines get a slice of their own, so that the one before stays exact.
pub fn Recorder.interrupt(edit self, gap_start: Moment) {
  claim every flow: Flow, measure: Measure {
    @held(flow, measure) == (old self).held(flow, measure)
  }

  claim @unconfirmed.is_empty()

  @close_slice()
  if @unconfirmed.is_empty() { return }
  totals = replace(edit @unconfirmed, Map())
  @finished.push(:slice(TimeSlice { span: Span(gap_start, gap_start), totals }))
}

pub fn Recorder.add_gap(edit self, gap: Gap) { @finished.push(:gap(gap)) }

// A gap is only saved once it has ended. Until then, a report lists the time after the interface's
// last record, so this run has to have one. An empty slice with no length shows nothing as
// captured.
pub fn Recorder.mark_open_gap(edit self, gap_start: Moment) {
  if @has_given_records or not @finished.is_empty() { return }
  @finished.push(:slice(TimeSlice { span: Span(gap_start, gap_start), totals: Map() }))
}

// Returns all that's ready to be saved, and forgets it. Unconfirmed lines wait for the next time.
pub fn Recorder.take_records(edit self) -> List<Record> {
  claim every flow: Flow, measure: Measure {
    amount_in(result, flow, measure) + @held(flow, measure) == (old self).held(flow, measure)
      and @held(flow, measure) == amount(old @unconfirmed, flow, measure)
  }

  @close_slice()
  if not @finished.is_empty() { @has_given_records = true }
  replace(edit @finished, [])
}

fn Recorder.close_slice(edit self) {
  if @open.take() is some(slice) { @finished.push(:slice(slice)) }
}

fn add_all(edit totals: Map<Flow, Total>, more: Map<Flow, Total>) {
  claim every flow: Flow, measure: Measure {
    amount(totals, flow, measure) == amount(old totals, flow, measure) + amount(more, flow, measure)
  }

  for flow, total in more {
    invariant every other: Flow, measure: Measure {
      amount(totals, other, measure)
        == amount(old totals, other, measure)
          + if _rest.has(other) { 0 } else { amount(more, other, measure) }
    }

    add_to_flow(edit totals, flow, total)
  }
}
