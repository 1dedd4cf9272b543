// The event loop. It owns the children, the shards and the ledger, so nothing is shared.
// It hands its reports and the shards' records to a Saver, which has the files.
import children { Children }
import exec { any_argument }
import io
import sockets { SignalQueue }
import tasks
import ./capture { Simulation }
import ./coverage
import ./gap { Cause }
import ./ledger { Ledger }
import ./lines { Setup }
import ./report_file
import ./run_report { Heading, Stage }
import ./sampling { Sampler }
import ./saver { SaveOptions, Saver }
import ./shard { Shard }

// How long a child has to write its last batch, once it's asked to stop.
const stop_grace = 5s

pub data Options {
  interfaces: List<Text>,
  sampler: Sampler,
  simulation: Simulation,
  duration: Duration,
  saves: SaveOptions,
}

// The final report is worth printing even if it couldn't be saved.
pub data Outcome { report: Text, save_failed: Bool }

type Supervisor {
  options: Options,
  started: Moment,
  shards: List<Shard>,
  processes: Children<Int>,  // A child's key is the index of its shard.
  ledger: Ledger,
  saver: Saver,
  is_stopping: Bool = false,
}
  // Nothing is forgotten: no counted line, no interface and no closed gap.
  claim every method { (old @ledger.counted).is_prefix_of(@ledger.counted) }
  claim every method { keeps_gaps(old @shards, @shards) }

spec fn keeps_gaps(earlier: [Shard], later: [Shard]) -> Bool {
  later.size == earlier.size and every index, shard in earlier {
    later[index].interface == shard.interface
      and shard.coverage.closed_gaps.is_prefix_of(later[index].coverage.closed_gaps)
  }
}

// Captures until the duration is over or a signal arrives, and returns the final report. Fails,
// before it starts any child, if the report file or the history is refused.
pub fn run(options: Options, signals: SignalQueue) -> Outcome {
  // Every child is sent the same key and rate, however often it's restarted.
  claim before send_setup(_, _, setup) { setup.sampler == options.sampler }
  claim never uses exec.start except [Supervisor.start_child]
  claim never uses Children.send except [send_setup]

  // No output is taken by other code, and nothing else can add to a total.
  claim never uses Children.next except [Supervisor.handle_events]
  claim never uses Ledger.add except [Supervisor.handle_event]
  claim Ledger.new.calls.size <= 1

  // Records only leave a shard to be saved.
  claim never uses Shard.take_records except [Saver.try_to_save_history]

  // Each report has the interfaces that were asked for, and is saved whole.
  claim before Supervisor.report(supervisor, _, _) {
    supervisor.shards.map(shard => shard.interface) == options.interfaces
  }

  claim before io.save(_, saved, _) { last Supervisor.report returned text and saved == text }
  claim before io.save_new(_, saved, _) { last Supervisor.report returned text and saved == text }

  // Nothing goes around the check that keeps a report from replacing a history.
  claim never uses io.save except [report_file.save]

  // A gap that's still open ends at the present time.
  claim before Supervisor.report(now: time) { last Clock.now returned time }

  // The final report is made once every child has ended.
  claim before Supervisor.report(_, stage, _) {
    stage is :interim or Supervisor.stop_children returned _
  }

  claim if succeeds {
    last Supervisor.report(_, stage, _) returned text and stage is :final and text == result.report
  }

  // Time only counts as captured, and a gap only ends, on a child's word.
  claim never uses Shard.handle except [Shard.read_line]
  claim never uses coverage.Coverage.confirm except [Shard.handle]
  claim never uses coverage.Coverage.resume except [Shard.handle]

  // The shards' rules about waits and silence are only true if they're told the real time.
  claim before Supervisor.start_due_children(now: time) { last Clock.monotonic returned time }
  claim before Supervisor.kill_faulty_children(now: time) { last Clock.monotonic returned time }
  claim before Shard.child_started(now: time) { last Clock.monotonic returned time }
  claim before Shard.read(now: time) { last Clock.monotonic returned time }
  claim before Shard.child_ended(now: time) { last Clock.monotonic returned time }
  claim never uses Shard.check_silence except [Supervisor.kill_faulty_children]

  saver = Saver.open(options.saves, options.sampler)
  keeps_history = saver.keeps_history()
  started = Clock.now()
  now = Clock.monotonic()
  var supervisor = Supervisor {
    options,
    started,
    shards: options.interfaces.map(interface => Shard.new(interface, started, now, keeps_history)),
    processes: Children<Int>.new(lines.max_line_bytes),
    ledger: Ledger.new(),
    saver,
  }

  supervisor.make_first_save()
  supervisor.supervise(now + options.duration, signals)
  supervisor.stop_children()
  supervisor.make_last_save()
}

fn Supervisor.supervise(edit self, end: MonotonicTime, signals: SignalQueue) {
  while Clock.monotonic() < end {
    @save_if_due()
    @start_due_children(Clock.monotonic())

    // A start that fails leaves an event, and with one pending, `wait` would read from no child.
    @handle_events()

    time_left = min(end, @next_deadline()) - Clock.monotonic()
    (_, signal) = tasks.race(() => @processes.wait(), () => signals.next(wait: time_left))
    @handle_events()
    @kill_faulty_children(Clock.monotonic())
    if signal is not none { return }
  }
}

// Returns when there will next be something to do, even if no child writes or exits.
fn Supervisor.next_deadline(self) -> MonotonicTime {
  claim every shard in @shards { result <= shard.deadline() }

  var deadline = @saver.next_save
  for shard in @shards { deadline = min(deadline, shard.deadline()) }
  deadline
}

fn Supervisor.start_due_children(edit self, now: MonotonicTime) {
  // It never gives up, and never starts a child early.
  claim every index, shard in old @shards {
    if shard.child is :due(time) and time <= now {
      @shards[index].child is :running(_, _)
    } else {
      identical(@shards[index], shard)
    }
  }

  for index in 0..@shards.size {
    if @shards[index].child is :due(time) and time <= now { @start_child(index) }
  }
}

fn Supervisor.start_child(edit self, index: Int) {
  // Only `Shard.new` and `Shard.child_ended` make a child due, and the latter opens the gap.
  proved require 0 <= index < @shards.size and @shards[index].child is :due(_)

  // It carries on its interface's numbering, or its lines would be ignored as repeats.
  claim before send_setup(_, child, setup) {
    child == index
      and setup.first_number == (old @ledger).lines_counted((old @shards)[index].interface) + 1
  }

  claim exec.start called and send_setup called

  // Its output will go to the shard of the interface that it listens on.
  claim before capture_command(interface, _) { interface == (old @shards)[index].interface }
  claim before Children<Int>.add(_, child) { child == index }

  edit shard = @shards[index]
  start_options = exec.Start {
    input: :pipe,
    output: :pipe,
    error: :inherit,
    group: :new_group,  // Ctrl-C mustn't reach a child, or it would lose its last batch.
    input_permit: exec.any_input(),
  }

  started = exec.start(capture_command(shard.interface, @options.simulation), start_options)
  if not @processes.add(index, started) { panic("a child is only due once the last one has ended") }
  shard.child_started(Clock.monotonic())

  setup = Setup { sampler: @options.sampler, first_number: @ledger.next_number(shard.interface) }
  send_setup(edit @processes, index, setup)
}

// The key goes through a pipe, since anyone can read a command line. If the child didn't start, its
// input is closed, and its `exited` event says why.
fn send_setup(edit processes: Children<Int>, index: Int, setup: Setup) uses nothing {
  claim before Children<Int>.send(_, child, bytes) { child == index and bytes == setup.line() }

  if processes.send(index, setup.line()) is :full { panic("a new child has no input queued") }
}

fn capture_command(interface: Str, simulation: Simulation) -> Command {
  flows = simulation.traffic.flows
  packets = simulation.traffic.packets_per_second
  crash_every: List<Text> = if simulation.crash_every is some(time) {
    ["{time.ms()}ms"]
  } else {
    []
  }

  "/proc/self/exe capture --flows {flows} --packets {packets} --crash-every={any_argument(crash_every)} -- {any_argument(interface)}"
}

fn Supervisor.handle_events(edit self) {
  // Each event is handled once, as it came, before the next is taken.
  claim before Supervisor.handle_event(_, event) {
    last Children<Int>.next returned some(taken) and identical(taken, event)
  }

  claim before Supervisor.handle_event(_, _) {
    Supervisor.handle_event.calls.size + 1 == Children<Int>.next.calls.size
  }

  claim last Children<Int>.next returned none
  claim Supervisor.handle_event.calls.size + 1 == Children<Int>.next.calls.size

  while @processes.next() is some(event) { @handle_event(event) }
}

fn Supervisor.handle_event(edit self, event: children.Event<Int>) {
  // Output goes whole to its own interface's shard.
  claim if event is :output(index, bytes) {
    0 <= index < old @shards.size
      and @shards.size == old @shards.size
      and @shards[index].reading(@ledger) == (old @shards)[index].reading(old @ledger)
        .after_output((old @shards)[index].unfinished + bytes)
  } else {
    identical(@ledger, old @ledger)
  }

  // Any end but a clean one that was asked for opens a gap, and makes a restart due.
  claim if event is :exited(index, ended) and not (@is_stopping and ended.status is :exited(0)) {
    0 <= index < @shards.size
      and @shards[index].coverage.state is :down(_)
      and @shards[index].child is :due(_)
  }

  // Even a clean one leaves a gap, if the child wrote anything that it didn't confirm.
  claim if event is :exited(index, _) {
    0 <= index < old @shards.size
      and @shards.size == old @shards.size
      and (@shards[index].coverage.state is :down(_)
        or (not (old @shards)[index].is_mid_batch and (old @shards)[index].unfinished.is_empty()))
  }

  // The other interfaces carry on.
  claim if event is :output(index, _) | :exited(index, _) {
    @shards.size == old @shards.size and every other in 0..@shards.size {
      other == index or identical(@shards[other], (old @shards)[other])
    }
  }

  match event {
    :output(index, bytes) => @shards[index].read(edit @ledger, bytes, Clock.monotonic())
    :exited(index, result) => {
      @shards[index].child_ended(cause_of(result.status), @is_stopping, Clock.monotonic())
    }
    :error(_, _) | :writable(_) => panic("errors aren't piped, and the input is never full")
  }
}

// Kills the children that have hung or misbehaved. Each is restarted once it has ended.
fn Supervisor.kill_faulty_children(edit self, now: MonotonicTime) {
  claim before Shard.check_silence(_, time) { time == now }

  for index in 0..@shards.size {
    @shards[index].check_silence(now)
    if @shards[index].child is :abandoned { @processes.stop(index) }
  }
}

fn cause_of(status: exec.ExitStatus) -> Cause {
  match status {
    :exited(code) => :exited(code)
    :killed(signal) => :killed(signal)
    :not_runnable => :not_started("it isn't a program")
    :failed(reason) => :not_started("{reason}")
    :timed_out => :did_not_stop
    // Only an abandoned child is canceled, and its gap has a cause already.
    :canceled => :killed(9)
    :needs_terminal => :went_silent  // The terminal has suspended it.
    :too_large => panic("a child's output has no limit")
  }
}

// Asks every child for its last batch, and reads until all of them have ended.
fn Supervisor.stop_children(edit self) {
  claim before Children.set_time_limit(time: time) { time == 5s }
  claim exec.start never called
  claim last Children<Int>.is_empty returned true

  @is_stopping = true
  for index in 0..@shards.size {
    @processes.close(index)
    @processes.set_time_limit(index, stop_grace)
  }

  while not @processes.is_empty() {
    @processes.wait()
    @handle_events()
  }
}

// The report comes first, since it may still refuse the run.
fn Supervisor.make_first_save(edit self) {
  if @saver.keeps_report() { @saver.save_first_report(@report(:interim, Clock.now())) }
  _ = @saver.try_to_save_history(edit @shards, run_end: none)
}

fn Supervisor.save_if_due(edit self) {
  if not @saver.is_due() { return }
  _ = @saver.try_to_save_history(edit @shards, run_end: none)
  if @saver.keeps_report() {
    _ = @saver.try_to_save_report(@report(:interim, Clock.now()))
  }

  @saver.schedule_next_save()
}

fn Supervisor.make_last_save(edit self) -> Outcome {
  ended = Clock.now()
  has_saved_history = @saver.try_to_save_history(edit @shards, run_end: ended)
  final_report = @report(:final, ended)
  has_saved_report = @saver.try_to_save_report(final_report)
  Outcome { save_failed: not (has_saved_history and has_saved_report), report: final_report }
}

fn Supervisor.report(self, stage: Stage, now: Moment) -> Text {
  // It shows every interface.
  claim result == run_report.render(
    Heading { stage, started: @started, now, rate: @options.sampler.rate },
    @ledger,
    @shards,
  )

  heading = Heading { stage, started: @started, now, rate: @options.sampler.rate }
  run_report.render(heading, @ledger, @shards)
}
