// The sampling decision. It depends on nothing but the key, the rate and a flow's endpoints, so
// shards that were given the same Sampler agree without talking to each other.
import addr { Endpoint }
import codec
import siphash
import ./flow { Header }

// This isn't `data`, so it can't be printed, and other modules can only get at it through `hex`.
pub type SecretKey { bytes: [u8; 16] }

// One flow in this many is sampled.
pub type Rate = Int where it >= 1

pub data Sampler { key: SecretKey, rate: Rate }

pub spec fn SecretKey.is_made_of(self, bytes: [u8]) -> Bool { @bytes[..] == bytes }

pub fn key_from_bytes(bytes: [u8]) -> SecretKey? {
  claim if result is some(key) { key.is_made_of(bytes) } else { bytes.size != 16 }

  if bytes.size != 16 { return none }
  var key = SecretKey { bytes: [0; 16] }
  for at, byte in bytes { key.bytes[at] = byte }
  key
}

pub fn key_from_hex(digits: Str) -> SecretKey? { key_from_bytes(try codec.from_hex(digits)) }

pub fn SecretKey.hex(self) -> Text {
  claim key_from_hex(result) == self

  codec.hex(@bytes)
}

pub const key_word_size = 8

// A word that tells keys apart. It's a hash, so it doesn't give the key away, and it says nothing
// of any flow's hash, whose input begins with a 4 or a 16.
pub fn SecretKey.word(self) -> Text {
  u32.wrap(siphash.siphash(@bytes, "flowsup history")).hex(key_word_size)
}

pub fn Sampler.keeps(self, header: Header) -> Bool uses nothing {
  claim if @rate == 1 { result }

  flow = header.flow()
  siphash.siphash(@key.bytes, hashed_bytes(flow.low, flow.high)) % u64(@rate) == 0
}

// Each address follows its length, so that no two pairs of endpoints have the same bytes.
fn hashed_bytes(low: Endpoint, high: Endpoint) -> List<u8> {
  var bytes = List<u8>()
  for endpoint in [low, high] {
    address = endpoint.address.bytes()
    bytes.push(u8(address.size))
    bytes.extend(address)
    bytes.put_be16(endpoint.port)
  }

  bytes
}

pub proof fn both_directions_are_sampled_alike(sampler: Sampler, there: Header, back: Header) {
  require back.source == there.destination and back.destination == there.source

  claim sampler.keeps(there) == sampler.keeps(back)
}
