// One interface, and what the supervisor knows of its child. This decides what the child's output
// means and when to start another, and the supervisor handles the processes.
import backoff
import system
import time
import ./coverage { Coverage }
import ./flow { Flow }
import ./gap { Cause, Gap }
import ./history { Record }
import ./ledger { Ledger }
import ./lines { Count, Message }
import ./reading { Reading }
import ./recorder { Measure, Recorder, amount, amount_in }
import ./span { Span }

const first_restart_delay = 100ms
const longest_restart_delay = 5s

// A healthy child writes several times a second, even if there's no traffic.
const silence_limit = 10s

// Silence is checked at least this often. Any more time between two checks is time in which the
// supervisor was held up and wasn't reading, so it doesn't count against a child.
const check_interval = 1s

pub type Child =
  | due(start_at: MonotonicTime)
  | running(silence: Duration, as_of: MonotonicTime)
  | abandoned  // It misbehaved, so it has to be killed, and the rest of its output is ignored.
  | stopped    // It exited with 0 when it was asked to.

pub type Shard {
  pub readonly interface: Text,
  pub readonly child: Child,
  pub readonly coverage: Coverage,
  pub readonly repeated_lines: Count = 0,
  failures: Count = 0,  // How many children have ended since a batch was last completed.
  pub readonly unfinished: List<u8> = [],  // What the child has written since its last newline.
  pub readonly is_mid_batch: Bool = false,  // Whether a flow line is waiting for its `until`.
  recorder: Recorder?,  // There's none if the run keeps no history.
}
  // An interface is never taken to be capturing while it waits for another child.
  claim if @child is :due(_) { @coverage.state is not :capturing }
  claim if @child is :abandoned { @coverage.state is :down(_) }

  // A restart only becomes due with its gap open.
  claim every method {
    if @child is :due(_) and old @child is not :due(_) { @coverage.state is :down(_) }
  }

  // A line only waits to go into a slice while its batch may yet be confirmed.
  claim if @recorder is some(kept) and not kept.unconfirmed.is_empty() {
    @coverage.state is :capturing and @is_mid_batch
  }
  claim every method { (@recorder is none) == (old @recorder is none) }

  // No gap is ever dropped: a closed one stays as it is, and an open one goes on or gets its end.
  claim every method {
    @interface == old @interface and (old @coverage.closed_gaps).is_prefix_of(@coverage.closed_gaps)
  }
  claim every method {
    if old @coverage.state is :down(cause) {
      (@coverage.state == :down(cause)
          and @coverage.until == old @coverage.until
          and @coverage.closed_gaps == old @coverage.closed_gaps)
        or (@coverage.closed_gaps.get(old @coverage.closed_gaps.size) is some(gap)
          and gap.span.start == old @coverage.until
          and gap.cause == cause)
    }
  }

pub spec fn Shard.reading(self, ledger: Ledger) -> Reading {
  Reading {
    interface: @interface,
    phase: match (@child, @coverage.state) {
      (:running(_, _), :capturing) => :capturing
      (:running(_, _), _) => :not_ready
      else => :ignored
    },
    until: @coverage.until,
    is_mid_batch: @is_mid_batch,
    last_number: ledger.lines_counted(@interface),
    counted: ledger.counted,
  }
}

// How much of a flow is waiting to go into the history.
pub spec fn Shard.held(self, flow: Flow, measure: Measure) -> Int {
  if @recorder is some(kept) { kept.held(flow, measure) } else { 0 }
}

pub fn Shard.new(
  interface: Text,
  started: Moment,
  now: MonotonicTime,
  keeps_history: Bool = false,
) -> Shard {
  Shard {
    interface,
    child: :due(now),
    coverage: Coverage.new(started),
    recorder: if keeps_history { Recorder.new() } else { none },
  }
}

pub fn Shard.child_started(edit self, now: MonotonicTime) {
  require @child is :due(_)

  claim @unfinished.is_empty() and @child == :running(0s, now)

  // This drops any line that the last child left unfinished. It may look valid, with a short
  // number.
  @unfinished.clear()
  @child = :running(0s, now)
}

// Handles a piece of the child's output, which may end anywhere.
pub fn Shard.read(edit self, edit ledger: Ledger, output: [u8], now: MonotonicTime) {
  // Each whole line is read once, in order and unchanged, and the rest waits for the next piece.
  claim @reading(ledger) == (old self).reading(old ledger).after_output(old @unfinished + output)
  claim if @child is :running(_, _) {
    @unfinished == reading.unfinished_line(old @unfinished + output)
  }

  // Any output ends a silence.
  claim if @child is :running(silence, as_of) { silence == 0s and as_of == now }

  if @child is :running(_, _) { @child = :running(0s, now) }
  text = @unfinished + output
  parts = text.split('\n').list()
  spec start = @reading(ledger)
  for done, line in parts[..parts.size - 1] {
    invariant @reading(ledger) == start.after_lines(reading.whole_lines(text)[..done])

    if @child is :running(_, _) { @read_line(edit ledger, line) }
  }

  if @child is not :running(_, _) { return }
  @unfinished = parts[parts.size - 1]
  if @unfinished.size >= lines.max_line_bytes { @abandon(:bad_line) }
}

fn Shard.read_line(edit self, edit ledger: Ledger, line: [u8]) {
  require @child is :running(_, _)

  claim @reading(ledger) == (old self).reading(old ledger).after_message(reading.message_in(line))
  claim @child == old @child or @child is :abandoned
  claim before Shard.handle(message: handled) { lines.parse_message(line) == some(handled) }

  if line.size >= lines.max_line_bytes { return @abandon(:bad_line) }
  message = lines.parse_message(line) else return @abandon(:bad_line)
  @handle(edit ledger, message)
}

fn Shard.handle(edit self, edit ledger: Ledger, message: Message) {
  require @child is :running(_, _)

  claim @reading(ledger) == (old self).reading(old ledger).after_message(message)

  claim before Coverage.confirm(_, time) { message == :until(time) }

  // A batch in which the clock jumped is one gap, and none of its time counts as captured.
  claim if old @coverage.state is :capturing and message is :jumped(time) {
    @coverage.closed_gaps
      == old @coverage.closed_gaps
        + [Gap { span: Span(old @coverage.until, time), cause: :clock_jumped }]
  }

  // The history gets just what the totals get.
  claim every flow: Flow, measure: Measure {
    @recorder is none
      or @held(flow, measure) - (old self).held(flow, measure)
        == amount(ledger.totals, flow, measure) - amount(old ledger.totals, flow, measure)
  }

  // Only a flow line changes a total, so a gap adds nothing.
  claim if message is not :flow(_) { identical(ledger, old ledger) }

  is_capturing = @coverage.state is :capturing
  match message {
    :ready(ready) if not is_capturing => {
      @resume(ready)
      @is_mid_batch = false
    }
    :until(until) if is_capturing => {
      if edit @recorder is some(recorder) { recorder.confirm(Span(@coverage.until, until)) }
      @coverage.confirm(until)
      @complete_batch()
    }
    :jumped(until) if is_capturing => {
      @record_gap(:clock_jumped)
      @resume(until)
      @complete_batch()
    }
    :flow(line) if is_capturing => {
      match ledger.add(@interface, line) {
        :counted => if edit @recorder is some(recorder) { recorder.count(line) }
        :repeated => @repeated_lines += 1
        :skips_ahead => return @abandon(:missing_lines)
      }

      @is_mid_batch = true
    }
    :ready(_) | :until(_) | :jumped(_) | :flow(_) => @abandon(:bad_line)
  }
}

fn Shard.complete_batch(edit self) {
  proved require if @recorder is some(kept) { kept.unconfirmed.is_empty() }

  @is_mid_batch = false
  @failures = 0
}

// Returns when this shard will need attention, if its child neither writes nor exits.
pub fn Shard.deadline(self) -> MonotonicTime {
  match @child {
    :due(start_at) => start_at
    :running(silence, as_of) => as_of + min(silence_limit - silence, check_interval)
    :abandoned | :stopped => MonotonicTime.distant_future()
  }
}

// Counts the time since the last check as silence, and gives up on a child that has hung.
//
// After a hold-up, one wait isn't enough to tell whether a child has written, since it only reads
// from some of the children that are ready, and may read from none if it has no time left.
pub fn Shard.check_silence(edit self, now: MonotonicTime) {
  // It's given up on after ten silent seconds, of which one hold-up is at most one.
  claim if old @child is :running(silence, as_of) {
    spec total = silence + min(now - as_of, 1s)
    if total >= 10s { @child is :abandoned } else { @child == :running(total, now) }
  } else {
    identical(self, old self)
  }

  // However long the supervisor was away, that costs nothing to a child that wasn't nearly out of
  // time already.
  claim if old @child is :running(silence, _) and silence < 9s { @child is :running(_, _) }
  claim @child is :abandoned or identical(@coverage, old @coverage)
  claim @is_mid_batch == old @is_mid_batch and @unfinished == old @unfinished

  :running(silence, as_of) = @child else return
  total = silence + min(now - as_of, check_interval)
  if total >= silence_limit { @abandon(:went_silent) } else { @child = :running(total, now) }
}

fn Shard.abandon(edit self, cause: Cause) {
  @record_gap(cause)
  @child = :abandoned
}

// Call this once all of the child's output has been read.
pub fn Shard.child_ended(edit self, cause: Cause, was_asked_to_stop: Bool, now: MonotonicTime) {
  // Unless the child stopped as it was asked to, a gap is open and a restart is due soon.
  claim (@child is :stopped and was_asked_to_stop and cause is :exited(0))
    or (@coverage.state is :down(_) and @child is :due(start_at) and start_at - now <= 5s)
  claim @coverage.until == old @coverage.until
  claim @coverage.closed_gaps == old @coverage.closed_gaps

  // However it ended, there's a gap if it wrote anything that it didn't confirm.
  claim if old @is_mid_batch or not (old @unfinished).is_empty() { @coverage.state is :down(_) }

  if was_asked_to_stop and cause is :exited(0) and @coverage.state is :capturing {
    if @is_mid_batch or not @unfinished.is_empty() { @record_gap(:unfinished_batch) }
    @child = :stopped
    return
  }

  if @child is not :abandoned { @record_gap(cause) }
  @failures += 1
  @child = :due(now + backoff.delay_after(@failures, first_restart_delay, longest_restart_delay))
}

// Returns the slices and gaps that are new since the last call. If the run has ended, that includes
// a gap that's still open.
pub fn Shard.take_records(edit self, run_end: Moment?) -> List<Record> {
  // Whatever isn't handed over is kept, and nothing is both.
  claim every flow: Flow, measure: Measure {
    amount_in(result, flow, measure) + @held(flow, measure) == (old self).held(flow, measure)
  }

  // Nothing is kept back once the child has ended, since it then leaves no batch open.
  claim every flow: Flow, measure: Measure {
    (@coverage.state is :capturing and @is_mid_batch) or @held(flow, measure) == 0
  }

  edit recorder = @recorder else return []
  if @coverage.state is :down(cause) {
    match run_end {
      some(end) => recorder.add_gap(Gap { span: Span(@coverage.until, end), cause })
      none => recorder.mark_open_gap(@coverage.until)
    }
  }

  recorder.take_records()
}

fn Shard.record_gap(edit self, cause: Cause) {
  claim every flow: Flow, measure: Measure {
    @held(flow, measure) == (old self).held(flow, measure)
  }

  @coverage.interrupt(cause)
  if edit @recorder is some(recorder) { recorder.interrupt(@coverage.until) }
  log_gap(@interface, @coverage.until, ": {cause.describe()}")
}

fn Shard.resume(edit self, since: Moment) {
  require @child is :running(_, _) and @coverage.state is not :capturing

  if @coverage.state is :down(cause) {
    log_gap(@interface, @coverage.until, " ended at {time.format_ms(since)}")
    if edit @recorder is some(recorder) {
      recorder.add_gap(Gap { span: Span(@coverage.until, since), cause })
    }
  }

  @coverage.resume(since)
}

fn log_gap(interface: Str, start: Moment, news: Str) {
  Log.line(system.unquoted_line("{interface}: gap from {time.format_ms(start)}{news}"))
}
