// What a flow is: the traffic of one protocol between two endpoints, in both directions.
import addr { Endpoint }

pub type Protocol = tcp | udp

// One direction of a flow, as a packet's header gives it.
pub data Header { protocol: Protocol, source: Endpoint, destination: Endpoint }

// The endpoints are in canonical order, so both directions have the same Flow.
pub type Flow {
  pub readonly protocol: Protocol,
  pub readonly low: Endpoint,
  pub readonly high: Endpoint,
}

pub fn Header.reversed(self) -> Header {
  Header { protocol: @protocol, source: @destination, destination: @source }
}

pub fn Header.flow(self) -> Flow {
  // Nothing is lost but the direction, so different conversations are never merged.
  claim result.protocol == @protocol
  claim (result.low == @source and result.high == @destination)
    or (result.low == @destination and result.high == @source)

  if is_before(@destination, @source) {
    Flow { protocol: @protocol, low: @destination, high: @source }
  } else {
    Flow { protocol: @protocol, low: @source, high: @destination }
  }
}

// The canonical order: by address, with IPv4 before IPv6, and then by port.
pub fn is_before(a: Endpoint, b: Endpoint) -> Bool {
  if a.address == b.address { a.port < b.port } else { a.address.is_before(b.address) }
}

pub proof fn both_directions_are_one_flow(there: Header, back: Header) {
  require back.protocol == there.protocol
  require back.source == there.destination and back.destination == there.source

  claim there.flow() == back.flow()
}
