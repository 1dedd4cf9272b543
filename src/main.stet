// flowsup run INTERFACE... [OPTIONS]
// flowsup capture INTERFACE [OPTIONS]
import cli
import io
import settings
import sockets
import tasks
import unix
import ./capture { CrashInterval, Simulation }
import ./history
import ./lines { Setup }
import ./log { Backlog, ErrorStream, QueuedLog, StandardError }
import ./sampling { Rate, Sampler, SecretKey }
import ./supervisor
import ./wire { FlowCount, PacketRate, Traffic }

// The key's only way out is the setup line, and that only goes to a child's standard input.
claim never uses settings.Secret.expose except [sampling_key]
claim never uses SecretKey.hex except [Setup.line]
claim never uses Setup.line except [supervisor.send_setup]

// Nothing goes around the log, and nothing waits for it but its own task and the end of a run.
claim never uses unix.Stderr except [StandardError.write_some]
claim never uses ErrorStream.wait_for_room except [log.keep_writing, log.flush, log.finish]

const stop_signals: [unix.SignalKind] = [:int, :term, :hup]

// Samples the traffic on several interfaces, and merges it into one flow report.
type Command =
  | run(interfaces: Interfaces, RunOptions)  // supervise one capture child for each interface
  | capture(interface: Interface, SimulationOptions)  // be one such child

// A name is one word in a report, so it can't be blank or hold a space or a control character.
type Interface = Text where history.is_one_word(it), "has to be one word"

// An interface that was named twice would have its traffic counted twice.
type Interfaces = List<Interface>
  where it.size > 0, Set.of(it).size == it.size, "can't name one twice"

type Interval = Duration where it > 0s

data RunOptions {
  rate: Rate = 4,             // sample one flow in N
  duration: Interval?,        // stop after this long, and not only at Ctrl-C or SIGTERM
  report: cli.File?,          // keep the report in this file while running
  save_every: Interval = 5s,  // how often to replace that file
  simulated: SimulationOptions,
}

data SimulationOptions {
  flows: FlowCount = 40,        // how many flows the simulated network has
  packets: PacketRate = 1000,   // simulated packets a second on each interface
  crash_every: CrashInterval?,  // make each child crash after this long, on average
}

Command is cli.Cli
RunOptions is cli.Cli { duration as "--for" }
SimulationOptions is cli.Cli

fn SimulationOptions.simulation(self) -> Simulation {
  Simulation {
    traffic: Traffic { flows: @flows, packets_per_second: @packets },
    crash_every: @crash_every,
  }
}

// Returns the operator's key, or a new one if they gave none. Returns none if theirs is malformed.
fn sampling_key() -> SecretKey? uses settings, Random {
  // Unless the operator gave one, the key is 16 random bytes that this call drew.
  claim settings.secret returned some(_)
    or (result is some(key) and last Random.bytes returned drawn and key.is_made_of(drawn))

  // If they did, it's just what they gave.
  claim settings.secret returned none or settings.Secret.expose called
  claim after settings.Secret.expose(_) returned digits { result == sampling.key_from_hex(digits) }

  secret = settings.secret("FLOWSUP_KEY") else return sampling.key_from_bytes(Random.bytes(16))
  sampling.key_from_hex(secret.expose())
}

fn supervise(interfaces: List<Text>, given: RunOptions) -> u8 {
  claim before supervisor.run(options, _) {
    last sampling_key returned some(key)
      and options.sampler == Sampler { key, rate: given.rate }
      and options.interfaces == interfaces
  }

  // What's printed is the whole report.
  claim before io.write_stdout(text) {
    last supervisor.run returned outcome and text == outcome.report
  }

  key = sampling_key() else return io.report(2, "flowsup: FLOWSUP_KEY has to be 32 hex digits")
  options = supervisor.Options {
    interfaces,
    sampler: Sampler { key, rate: given.rate },
    simulation: given.simulated.simulation(),
    duration: given.duration else forever,
    report_file: given.report?.path(),
    save_interval: given.save_every,
  }

  outcome = sockets.receive_signals(stop_signals, signals => {
    finished = tasks.cancel_when(() => supervisor.run(options, signals), log.keep_writing)

    // The log and the report may share a pipe, so no line is written while the report is printed.
    log.flush()
    finished
  }) catch e {
    return io.report(2, "flowsup: the report can't be saved: {e}")
  }

  io.write_stdout(outcome.report) catch e {
    return io.report(1, "flowsup: the report wasn't printed: {e}")
  }

  if outcome.save_failed { 1 } else { 0 }
}

fn follow_command_line() -> u8 {
  command = cli.read<Command>("flowsup") catch e { return cli.report(e) }
  match command {
    :run(interfaces, options) => supervise(interfaces, options)
    :capture(interface, options) => capture.run(interface, options.simulation()) catch e {
      io.report(1, "flowsup: capture on {interface}: {e}")
    }
  }
}

fn main() -> u8 {
  with ErrorStream = StandardError.open(), Backlog = log.Lines.new(), Log = QueuedLog {} {
    code = follow_command_line()

    // A signal that comes while the log is stuck mustn't change the exit code.
    sockets.receive_signals(stop_signals, _ => log.finish())
    code
  }
}
