// Cuts one interface's counted lines into slices, and keeps them and its gaps until the next save.
import ./coverage { Gap }
import ./flow { Flow }
import ./history { Record, Span, TimeSlice }
import ./ledger { Total }
import ./lines { FlowLine }

pub type Recorder {
  finished: List<Record> = [],
  open: TimeSlice? = none,  // The batches that have been confirmed since the last of those.
  unconfirmed: Map<Flow, Total> = Map(),  // The lines that have been counted since then.
}

pub fn Recorder.new() -> Recorder { Recorder {} }

pub fn Recorder.count(edit self, line: FlowLine) {
  add(edit @unconfirmed, line.header.flow(), Total { packets: line.packets, bytes: line.bytes })
}

// The lines since the last confirmed time are all the traffic of this batch.
pub fn Recorder.confirm(edit self, batch: Span) {
  totals = replace(edit @unconfirmed, Map())
  if edit @open is some(slice) {
    for flow, total in totals { add(edit slice.totals, flow, total) }
    slice.end = batch.end
  } else {
    @open = TimeSlice { start: batch.start, end: batch.end, totals }
  }
}

// A gap has opened. Its lines get a slice of their own, so that the one before stays exact.
pub fn Recorder.interrupt(edit self, gap_start: Moment) {
  @close_slice()
  if @unconfirmed.is_empty() { return }
  totals = replace(edit @unconfirmed, Map())
  @finished.push(:slice(TimeSlice { start: gap_start, end: gap_start, totals }))
}

pub fn Recorder.add_gap(edit self, gap: Gap) { @finished.push(:gap(gap)) }

// Returns all that's ready to be saved, and forgets it. Unconfirmed lines wait for the next time.
pub fn Recorder.take_records(edit self) -> List<Record> {
  @close_slice()
  replace(edit @finished, [])
}

fn Recorder.close_slice(edit self) {
  if @open.take() is some(slice) { @finished.push(:slice(slice)) }
}

fn add(edit totals: Map<Flow, Total>, flow: Flow, more: Total) {
  edit total = totals.get_or_insert(flow, Total {})
  total.packets += more.packets
  total.bytes += more.bytes
}
