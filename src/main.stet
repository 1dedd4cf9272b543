// flowsup run INTERFACE... [OPTIONS]
// flowsup report FILE... [OPTIONS]
// flowsup capture INTERFACE [OPTIONS]
import cli
import io
import settings
import sockets
import tasks
import unix
import ./capture { CrashInterval, Simulation }
import ./history
import ./history_parts { Copied, Mismatch }
import ./history_reader { BadLine }
import ./history_report
import ./history_writer { Refusal }
import ./lines { Setup }
import ./log { Backlog, ErrorStream, QueuedLog, StandardError }
import ./report_file { IsHistory }
import ./sampling { Rate, Sampler, SecretKey }
import ./saver { SaveOptions }
import ./summary { Query }
import ./supervisor
import ./timeline { Window }
import ./wire { FlowCount, PacketRate, Traffic }

// The key's only way out is the setup line, and that only goes to a child's standard input.
claim never uses settings.Secret.expose except [sampling_key]
claim never uses SecretKey.hex except [Setup.line]
claim never uses Setup.line except [supervisor.send_setup]

// Nothing goes around the log, and nothing waits for it but its own task and the end of a run.
claim never uses unix.Stderr except [StandardError.write_some]
claim never uses ErrorStream.wait_for_room except [log.keep_writing, log.flush, log.finish]

const stop_signals: [unix.SignalKind] = [:int, :term, :hup]

// Samples the traffic on several interfaces, and merges it into one flow report.
type Command =
  | run(interfaces: Interfaces, RunOptions)  // supervise one capture child for each interface
  | capture(interface: Interface, SimulationOptions)  // be one such child
  | report(files: Files, ReportOptions)  // report on a window of a history, in one file or several

// A name is one word in a report, so it can't be blank or hold a space or a control character.
type Interface = Text where history.is_one_word(it), "has to be one word"

// An interface that was named twice would have its traffic counted twice.
type Interfaces = List<Interface>
  where it.size > 0, Set.of(it).size == it.size, "can't name one twice"

type Files = List<cli.File> where it.size > 0
type Interval = Duration where it > 0s

data RunOptions {
  rate: Rate = 4,             // sample one flow in N
  duration: Interval?,        // stop after this long, and not only at Ctrl-C or SIGTERM
  report: cli.File?,          // keep the report in this file while running
  history: cli.File?,         // add to this history, which needs FLOWSUP_KEY
  save_every: Interval = 5s,  // how often to save those files
  simulated: SimulationOptions,
}

data SimulationOptions {
  flows: FlowCount = 40,        // how many flows the simulated network has
  packets: PacketRate = 1000,   // simulated packets a second on each interface
  crash_every: CrashInterval?,  // make each child crash after this long, on average
}

data ReportOptions {
  from: Moment?,     // count the slices that start at this time or later
  to: Moment?,       // count those that start before this time
  interface: Text?,  // leave out the other interfaces
  top: Top?,         // list only this many flows
} where is_in_order(from, to), "--from has to be before --to"

type Top = Int where it >= 1

Command is cli.Cli
ReportOptions is cli.Cli { interface as "--interface NAME" }
RunOptions is cli.Cli { duration as "--for" }
SimulationOptions is cli.Cli

fn is_in_order(from: Moment?, to: Moment?) -> Bool {
  (some(start), some(end)) = (from, to) else return true
  start < end
}

fn SimulationOptions.simulation(self) -> Simulation {
  Simulation {
    traffic: Traffic { flows: @flows, packets_per_second: @packets },
    crash_every: @crash_every,
  }
}

// Returns the operator's key, or a new one if they gave none and `may_draw` is true. Returns none
// if theirs is malformed.
fn sampling_key(may_draw: Bool) -> SecretKey? uses settings, Random {
  // Unless the operator gave one, the key is 16 random bytes that this call drew.
  claim settings.secret returned some(_)
    or if may_draw {
      result is some(key) and last Random.bytes returned drawn and key.is_made_of(drawn)
    } else {
      result is none
    }

  // If they did, it's just what they gave.
  claim settings.secret returned none or settings.Secret.expose called
  claim after settings.Secret.expose(_) returned digits { result == sampling.key_from_hex(digits) }

  secret = settings.secret("FLOWSUP_KEY") else {
    return if may_draw { sampling.key_from_bytes(Random.bytes(16)) } else { none }
  }

  sampling.key_from_hex(secret.expose())
}

fn supervise(interfaces: List<Text>, given: RunOptions) -> u8 {
  claim before supervisor.run(options, _) {
    last sampling_key returned some(key)
      and options.sampler == Sampler { key, rate: given.rate }
      and options.interfaces == interfaces
  }

  // What's printed is the whole report.
  claim before io.write_stdout(text) {
    last supervisor.run returned outcome and text == outcome.report
  }

  // No later run could add to a history whose key was drawn.
  key = sampling_key(may_draw: given.history is none)
    else return io.report(2, "flowsup: FLOWSUP_KEY has to be 32 hex digits")
  options = supervisor.Options {
    interfaces,
    sampler: Sampler { key, rate: given.rate },
    simulation: given.simulated.simulation(),
    duration: given.duration else forever,
    saves: SaveOptions {
      report_file: given.report?.path(),
      history_file: given.history?.path(),
      interval: given.save_every,
    },
  }

  outcome = sockets.receive_signals(stop_signals, signals => {
    finished = tasks.cancel_when(() => supervisor.run(options, signals), log.keep_writing)

    // The log and the report may share a pipe, so no line is written while the report is printed.
    log.flush()
    finished
  }) catch e {
    return match e {
      Refusal(refusal) => io.report(2, "flowsup: the history can't be kept: {refusal}")
      IsHistory(reason) => io.report(2, "flowsup: the report can't be saved: {reason}")
      io.Error(reason) => io.report(2, "flowsup: the report can't be saved: {reason}")
    }
  }

  io.write_stdout(outcome.report) catch e {
    return io.report(1, "flowsup: the report wasn't printed: {e}")
  }

  if outcome.save_failed { 1 } else { 0 }
}

fn report_on_history(paths: [Path], given: ReportOptions) -> u8 {
  // It changes no file, and needs no key.
  claim never uses files except [files.read]
  claim never uses settings

  query = Query { window: Window { from: given.from, to: given.to }, interface: given.interface }
  (rate, summary) = history_reader.summarize(paths, query) catch e {
    return match e {
      BadLine(line) => io.report(
        2,
        "flowsup: {line.file}: line {line.number} of the history {line.problem.message}",
      )
      Mismatch(mismatch) => io.report(2, "flowsup: {mismatch}")
      Copied(copied) => io.report(2, "flowsup: {copied}")
      io.Error(reason) => io.report(2, "flowsup: the history can't be read: {reason}")
    }
  }

  if given.interface is some(name) and not summary.interfaces.has(name) {
    return io.report(2, "flowsup: the history has no interface {name}")
  }

  io.write_stdout(history_report.render(rate, summary, given.top)) catch e {
    return io.report(1, "flowsup: the report wasn't printed: {e}")
  }

  0
}

fn follow_command_line() -> u8 {
  command = cli.read<Command>("flowsup") catch e { return cli.report(e) }
  match command {
    :run(interfaces, options) => supervise(interfaces, options)
    :capture(interface, options) => capture.run(interface, options.simulation()) catch e {
      io.report(1, "flowsup: capture on {interface}: {e}")
    }
    :report(files, options) => report_on_history(files.map(file => file.path()), options)
  }
}

fn main() -> u8 {
  with ErrorStream = StandardError.open(), Backlog = log.Lines.new(), Log = QueuedLog {} {
    code = follow_command_line()

    // A signal that comes while the log is stuck mustn't change the exit code.
    sockets.receive_signals(stop_signals, _ => log.finish())
    code
  }
}
