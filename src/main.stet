// flowsup capture INTERFACE [OPTIONS]
import cli
import io
import ./capture { CrashInterval, Simulation }
import ./wire { FlowCount, PacketRate, Traffic }

// Samples the traffic on several interfaces, and merges it into one flow report.
type Command =
  | capture(interface: Text, SimulationOptions)  // be one capture child

data SimulationOptions {
  flows: FlowCount = 40,        // how many flows the simulated network has
  packets: PacketRate = 1000,   // simulated packets a second on each interface
  crash_every: CrashInterval?,  // make each child crash after this long, on average
}

Command is cli.Cli
SimulationOptions is cli.Cli

fn SimulationOptions.simulation(self) -> Simulation {
  Simulation {
    traffic: Traffic { flows: @flows, packets_per_second: @packets },
    crash_every: @crash_every,
  }
}

fn main() -> u8 {
  command = cli.read<Command>("flowsup") catch e { return cli.report(e) }
  match command {
    :capture(interface, options) => capture.run(interface, options.simulation()) catch e {
      io.report(1, "flowsup: capture on {interface}: {e}")
    }
  }
}
