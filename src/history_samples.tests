// Pieces of a history that the tests of several modules share.
import ./samples { at }
import ./summary { Query }
import ./timeline { Window }

pub const first_line = "flowsup history 4 9f3c0a71\n"
pub const slice_line = "slice eth0 1970-01-01T00:00:01.000Z 1970-01-01T00:00:02.000Z\n"
pub const flow_line = "tcp 10.0.0.1:1 10.0.0.2:2 1 60\n"

// It runs back to the slice's start, so the two can follow each other with no time between.
pub const gap_line = "gap eth0 1970-01-01T00:00:02.000Z 1970-01-01T00:00:01.000Z the clock jumped\n"

pub fn slice_of(packets: Int) -> Text { "{slice_line}{flow_line.repeat(packets)}end\n" }

pub const one_slice = """
  flowsup history 4 9f3c0a71
  slice eth0 2027-01-07T14:05:00.000Z 2027-01-07T14:05:05.000Z
  tcp 10.0.0.1:49152 192.0.2.1:443 12 9000
  end

  """

// The second run was cut short in its last slice.
pub const two_runs = """
  flowsup history 4 9f3c0a71
  slice eth1 2027-01-07T14:05:00.000Z 2027-01-07T14:05:05.000Z
  udp [2001:db8::3]:53 [fd00::1c]:49179 3 600
  tcp 10.0.0.1:49152 192.0.2.1:443 12 9000
  end
  slice eth0 2027-01-07T14:05:00.001Z 2027-01-07T14:05:05.001Z
  tcp 192.0.2.1:443 10.0.0.1:49152 8 1000
  tcp 10.0.0.2:49153 192.0.2.2:443 1 600
  end
  slice eth1 2027-01-07T14:05:05.000Z 2027-01-07T14:05:05.000Z
  tcp 10.0.0.1:49152 192.0.2.1:443 1 60
  end
  gap eth1 2027-01-07T14:05:05.000Z 2027-01-07T14:05:05.300Z exited with code 70
  slice eth1 2027-01-07T14:05:05.300Z 2027-01-07T14:05:10.000Z
  udp 10.0.0.1:49152 192.0.2.1:443 2 200
  end
  slice eth0 2027-01-07T14:05:05.001Z 2027-01-07T14:05:10.000Z
  end
  slice eth0 2027-01-07T14:20:00.000Z 2027-01-07T14:20:05.000Z
  tcp 10.0.0.9:49160 192.0.2.4:443 20 30000
  end
  slice eth0 2027-01-07T14:20:05.000Z 2027-01-07T14:20:10.000Z
  tcp 10.0.0.9:49160 192.0.2.4:443 7 7000
  tcp 10.0.0.1:49152 192.0.2.1:443 5 50
  """

// With so few times and names, ties and overlaps are common in generated histories.
pub type Ms = Int where 0 <= it <= 6
pub type Name = eth0 | eth1
pub type Port = Int where 1 <= it <= 3

pub fn query_of(from: Ms?, to: Ms?, only: Name?) -> Query {
  window = Window { from: from.map(ms => at(ms)), to: to.map(ms => at(ms)) }
  Query { window, interface: only.map(name => copy name.name) }
}
