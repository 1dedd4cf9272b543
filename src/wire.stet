// The simulated network that the capture children listen to.
//
// What passes an interface depends only on its name and the time, so traffic goes by whether or not
// a child is there to see it. All interfaces carry the same flows, in both directions.
import addr { Addr, Endpoint }
import random
import siphash
import ./flow { Header }

// Each flow has its own client in 10.0.0.0/8.
pub type FlowCount = Int where 1 <= it <= 1 << 24

// A simulated child has to keep up with this on one core.
pub type PacketRate = Int where 0 <= it <= 1_000_000

pub data Traffic { flows: FlowCount, packets_per_second: PacketRate }
pub data Packet { header: Header, bytes: Int }

// Returns the packets that pass the interface in one millisecond, counted from 1970.
pub fn Traffic.packets(self, interface: Str, ms: Int) -> List<Packet> {
  into_second = ms.floor_mod(1000)
  count = (into_second + 1) * @packets_per_second / 1000 - into_second * @packets_per_second / 1000

  // This hash only makes a seed, so its key is no secret.
  var rng = random.new(siphash.siphash([0; 16], "{interface} {ms}"))
  var packets = List<Packet>()
  for _ in 0..count {
    request = request_header(u32(rng.below(@flows)))
    header = if rng.chance(0.5) { request } else { request.reversed() }
    packets.push(Packet { header, bytes: rng.between(60, 1500) })
  }

  packets
}

// The client's side of a flow. One in four is DNS and the rest HTTPS, and one in seven is IPv6.
fn request_header(flow: u32) -> Header {
  is_dns = flow % 4 == 3
  server_number = 1 + flow % 5
  (client, server): (Addr, Addr) = if flow % 7 == 6 {
    (:v6(0xfd00_0000_0000_0000, flow + 1), :v6(0x2001_0db8_0000_0000, server_number))
  } else {
    (:v4(0x0a00_0001 + flow), :v4(0xc000_0200 + server_number))
  }

  Header {
    protocol: if is_dns { :udp } else { :tcp },
    source: Endpoint { address: client, port: u16(49_152 + flow % 16_384) },
    destination: Endpoint { address: server, port: if is_dns { 53 } else { 443 } },
  }
}
