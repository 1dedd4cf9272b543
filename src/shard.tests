import system { FakeLog }
import ./gap { ListedGap }
import ./history
import ./samples { at, flow, span }
import ./summary { Query, Summary }
import ./timeline { Window }
import ./total { Total }

with Log = FakeLog.new()

type Rig { shard: Shard, ledger: Ledger, now: MonotonicTime }

fn Rig.new() -> Rig {
  now = Clock.monotonic()
  var shard = Shard.new("eth0", at(0), now, keeps_history: true)
  shard.child_started(now)
  Rig { shard, ledger: Ledger.new(), now }
}

fn Rig.write(edit self, output: [u8]) { @shard.read(edit @ledger, output, @now) }

// Ends the child and starts the next. Returns the delay that the shard asked for.
fn Rig.restart(edit self, cause: Cause = :killed(9)) -> Duration {
  @shard.child_ended(cause, false, @now)
  :due(start_at) = @shard.child else panic("no restart is due")
  @shard.child_started(@now)
  start_at - @now
}

fn Rig.bytes(self) -> i128 { @ledger.totals.values().sum(total => total.bytes) }
fn Rig.gaps(self) -> List<Gap> { @shard.coverage.gaps(at(999)) }

test "output may be split anywhere" {
  output = "ready 1\n{flow(1, 100)}{flow(2, 2000)}until 200\n"
  split = each(0..=output.size)
  var rig = Rig()
  rig.write(output[..split])
  rig.write(output[split..])
  expect rig.bytes() == 2100 and rig.shard.coverage.until == at(200) and rig.gaps().is_empty()
}

test "wherever a crash cuts a batch, just its whole lines count, and the gap covers the rest" {
  line = flow(2, 2000)
  batch = "{line}until 400\n"
  cut = each(0..batch.size)
  var rig = Rig()
  rig.write("ready 1\n{flow(1, 100)}until 200\n{batch[..cut]}")
  _ = rig.restart()
  rig.write("ready 600\n{flow(rig.ledger.next_number("eth0"), 30)}")
  expect rig.bytes() == if cut >= line.size { 2130 } else { 130 }
  expect rig.gaps() == [Gap { span: span(200, 600), cause: :killed(9) }]
}

test "lines that a restarted child writes again aren't counted again" {
  var rig = Rig()
  rig.write("ready 1\n{flow(1, 100)}{flow(2, 20)}")
  _ = rig.restart()
  rig.write("ready 600\n{flow(1, 100)}{flow(2, 20)}{flow(3, 3)}")
  expect rig.bytes() == 123 and rig.shard.repeated_lines == 2
}

test "a child that misbehaves is abandoned, and a gap covers what it writes afterward" {
  (output, cause): (Text, Cause) = each(
    ("nonsense\n", :bad_line),
    ("x".repeat(2000) + "\n", :bad_line),
    ("ready 300\n", :bad_line),
    (flow(3, 7), :missing_lines),
  )
  var rig = Rig()
  rig.write("ready 1\n{flow(1, 100)}until 200\n{output}{flow(2, 20)}until 400\n")
  expect rig.shard.child is :abandoned and rig.bytes() == 100
  expect rig.gaps() == [Gap { span: span(200, 999), cause }]
}

test "a line is refused as soon as it's too long, even if it never ends" {
  var rig = Rig()
  rig.write("ready 1\nuntil 200\n")
  for _ in 0..100 { rig.write("x".repeat(10)) }
  expect rig.shard.child is :abandoned
  expect rig.gaps() == [Gap { span: span(200, 999), cause: :bad_line }]
}

test "a line may have 512 bytes with its newline, however it's split" {
  size = each(512, 513)
  line = "until {"200".pad_start(size - 7, '0')}\n"
  split = each(0, 1, 511, 512)
  var rig = Rig()
  rig.write("ready 1\n{line[..split]}")
  rig.write(line[split..])
  expect (rig.shard.child is :abandoned) == (size == 513)
  expect (rig.shard.coverage.until == at(200)) == (size == 512)
}

test "a child has to be ready before it writes anything else" {
  var rig = Rig()
  rig.write(each(flow(1, 100), "until 200\n"))
  expect rig.bytes() == 0 and rig.gaps() == [Gap { span: span(0, 999), cause: :bad_line }]
}

test "only a clean exit that was asked for leaves no gap" {
  code = each(0, 1)
  was_asked = each(false, true)
  was_ready = each(false, true)
  var rig = Rig()
  if was_ready { rig.write("ready 1\nuntil 200\n") }
  rig.shard.child_ended(:exited(code), was_asked, rig.now)
  expect rig.gaps().is_empty() == (code == 0 and was_asked and was_ready)
}

test "restarts slow down until a child completes a batch" {
  var rig = Rig()
  for delay in [100ms, 200ms, 400ms, 800ms, 1600ms, 3200ms, 5s, 5s] {
    expect rig.restart() == delay
  }

  rig.write("ready 1\nuntil 200\n")
  expect rig.restart() == 100ms
}

test "any figures reach the totals unchanged" (figures: List<(Count, Count)>, piece_size: u8) {
  all_figures = figures + [(Int.max_value(), Int.max_value())]
  var output = "ready 1\n", expected = Total {}
  for index, (packets, bytes) in all_figures {
    output.add("flow {index + 1} tcp 10.0.0.1:1 10.0.0.2:2 {packets} {bytes}\n")
    expected.packets += packets
    expected.bytes += bytes
  }

  var rig = Rig()
  for piece in output.bytes.chunks(Int(piece_size) + 1) { rig.write(piece) }
  expect rig.ledger.totals.values() == [expected] and rig.gaps().is_empty()
}

// Repeats a line number if `is_repeat`, and otherwise takes the next one.
type GoodLine = flow(is_repeat: Bool) | until

test "wherever a child's output ends, a clean stop has a gap just if something wasn't confirmed" (
  written: List<GoodLine>,
  cut: u8,
  piece_size: u8,
) {
  var output = "ready 1\n", confirmed = at(1), confirmed_size = output.size, number = 0
  for index, line in written {
    match line {
      :flow(is_repeat) => {
        if not is_repeat or number == 0 { number += 1 }
        output.add(flow(number, 1))
      }
      :until => {
        confirmed = at(index + 2)
        output.add("until {confirmed.ms()}\n")
        confirmed_size = output.size
      }
    }
  }

  // One more line is cut anywhere before its newline, or isn't begun.
  next_line = each(flow(number + 1, 1), "until 900\n")
  output.add(next_line[..each(0, Int(cut) % next_line.size)])

  var rig = Rig()
  for piece in output.bytes.chunks(Int(piece_size) + 1) { rig.write(piece) }
  rig.shard.child_ended(:exited(0), true, rig.now)

  expect rig.bytes() == number
  expect rig.gaps().map(gap => (gap.span, gap.cause.describe()))
    == if output.size == confirmed_size {
      []
    } else {
      [(Span(confirmed, at(999)), "left its last batch unfinished")]
    }
}

// Returns each new record's times, and its bytes or its cause.
fn Rig.save(edit self, run_end: Moment? = none) -> List<Text> {
  @shard.take_records(run_end).map(record => match record {
    :slice(slice) =>
      "{slice.span.start.ms()}-{slice.span.end.ms()} {slice.totals.map((_, total) => total.bytes)}"
    :gap(gap) => "{gap.span.start.ms()}-{gap.span.end.ms()} {gap.cause.describe()}"
  })
}

test "a save has the confirmed batches as one slice, and quiet time as an empty one" {
  var rig = Rig()
  rig.write("ready 1\n{flow(1, 100)}")
  expect rig.save() == []
  rig.write("until 200\nflow 2 tcp 10.0.0.2:2 10.0.0.1:1 1 20\nuntil 400\n{flow(3, 3)}")
  expect rig.save() == ["1-400 [120]"] and rig.save() == []
  rig.write("until 600\n")
  expect rig.save() == ["400-600 [3]"]
  rig.write("until 800\n")
  expect rig.save(at(999)) == ["600-800 []"]
}

test "a gap's lines are saved in a slice with no length, and the gap once it or the run has ended" {
  var rig = Rig()
  rig.write("ready 1\n{flow(1, 100)}until 200\n{flow(2, 20)}")
  _ = rig.restart()
  expect rig.save() == ["1-200 [100]", "200-200 [20]"]
  rig.write("ready 600\n{flow(2, 20)}{flow(3, 3)}until 50 jumped\nuntil 250\nnonsense\n")
  expect rig.save(at(999)) == [
    "200-600 killed by signal 9",
    "600-600 [3]",
    "600-50 the clock jumped",
    "50-250 []",
    "250-999 wrote a bad line",
  ]
}

type Step = ready(u8) | flow(is_repeat: Bool, bytes: u8) | until(u8) | jumped(u8) | crash | save

// A save is left to the caller.
fn Rig.play(edit self, step: Step) {
  match step {
    :ready(ms) => @write("ready {ms}\n")
    :flow(is_repeat, bytes) => {
      @write(flow(if is_repeat { 1 } else { @ledger.next_number("eth0") }, bytes))
    }
    :until(ms) => @write("until {ms}\n")
    :jumped(ms) => @write("until {ms} jumped\n")
    :crash => _ = @restart()
    :save => {}
  }
}

test "whatever a child does and whenever the saves come, the records match the run's own report" (
  steps: List<Step>,
  code: u8,
) {
  var rig = Rig(), records = List<Record>()
  rig.write(each("", "ready 7\n"))
  for step in steps {
    rig.play(step)
    if step is :save { records += rig.shard.take_records(none) }
  }

  rig.shard.child_ended(:exited(code % 2), true, rig.now)
  records += rig.shard.take_records(at(999))

  // Each record starts where the one before ended, so they leave no time out.
  var time = rig.shard.coverage.from, bytes: i128 = 0, gaps = List<Gap>()
  for record in records {
    match record {
      :slice(slice) => {
        expect slice.span.start == time
        time = slice.span.end
        bytes += slice.totals.values().sum(total => total.bytes)
      }
      :gap(gap) => {
        expect gap.span.start == time
        time = gap.span.end
        gaps.push(gap)
      }
    }
  }

  expect time
    == if rig.shard.coverage.state is :down(_) { at(999) } else { rig.shard.coverage.until }
  expect bytes == rig.bytes() and gaps == rig.gaps()
}

// Returns the gaps that a report on this text would list, or none if it would have no row.
fn listed_gaps(saved: Str, window: Window) -> List<ListedGap>? {
  var summary = Summary.new(Query { window })
  for line in saved.lines() {
    summary.add(history.parse_line(line) else panic("{line} is malformed"))
  }

  summary.finish()
  summary.interfaces.get("eth0").map(interface => copy interface.timeline.gaps)
}

test "whatever a child does, each save shows all the time down, and each ended gap just once" (
  steps: List<Step>,
) {
  // An earlier run may have ended after this one began, if the clock was set back.
  var rig = Rig(), saved: Text = each("", "slice eth0 {at(-9)} {at(500)}\nend\n")
  for step in steps + [:crash, :save] {
    rig.play(step)
    if step is not :save { continue }
    for record in rig.shard.take_records(none) { saved.add(record.text("eth0")) }

    coverage = rig.shard.coverage
    if coverage.state is :down(_) {
      gaps = listed_gaps(saved, Window { from: at(-1), to: at(999) }) else panic("there's no row")
      expect gaps.last()?.span == Span(coverage.until, at(999))
      expect gaps.filter(gap => gap.cause != "not recorded") == coverage.closed_gaps.map(gap => {
        ListedGap { span: gap.span, cause: gap.cause.describe() }
      })
    }
  }
}
