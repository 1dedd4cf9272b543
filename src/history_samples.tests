// Pieces of a history that the tests of several modules share.
import ./samples { at }
import ./summary { Query }
import ./timeline { Window }

pub const first_line = "flowsup history 4 9f3c0a71\n"
pub const slice_line = "slice eth0 1970-01-01T00:00:01.000Z 1970-01-01T00:00:02.000Z\n"
pub const flow_line = "tcp 10.0.0.1:1 10.0.0.2:2 1 60\n"

// It runs back to the slice's start, so the two can follow each other with no time between.
pub const gap_line = "gap eth0 1970-01-01T00:00:02.000Z 1970-01-01T00:00:01.000Z the clock jumped\n"

pub fn slice_of(packets: Int) -> Text { "{slice_line}{flow_line.repeat(packets)}end\n" }

// With so few times and names, ties and overlaps are common in generated histories.
pub type Ms = Int where 0 <= it <= 6
pub type Name = eth0 | eth1
pub type Port = Int where 1 <= it <= 3

pub fn query_of(from: Ms?, to: Ms?, only: Name?) -> Query {
  window = Window { from: from.map(ms => at(ms)), to: to.map(ms => at(ms)) }
  Query { window, interface: only.map(name => copy name.name) }
}
