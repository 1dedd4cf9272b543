// Values that the tests of several modules share.
import addr
import ./flow { Header }
import ./sampling { SecretKey }
import ./span { Span }

pub const test_key_hex = "000102030405060708090a0b0c0d0e0f"
pub const test_key = key_of([0, 1, 2, 3, 4, 5, 6, 7, 8, 9, 10, 11, 12, 13, 14, 15])

pub fn key_of(bytes: [u8; 16]) -> SecretKey {
  sampling.key_from_bytes(bytes) else panic("any 16 bytes are a key")
}

pub fn tcp(source: Str, destination: Str) -> Header {
  Header {
    protocol: :tcp,
    source: addr.parse_endpoint(source) else panic("the source isn't an endpoint"),
    destination: addr.parse_endpoint(destination) else panic("the destination isn't an endpoint"),
  }
}

pub fn at(ms: Int) -> Moment { Moment.from_ms(ms) }
pub fn span(start_ms: Int, end_ms: Int) -> Span { Span(at(start_ms), at(end_ms)) }

// A child's line for one packet.
pub fn flow(number: Int, bytes: Int) -> Text {
  "flow {number} tcp 10.0.0.1:1 10.0.0.2:2 1 {bytes}\n"
}

// Returns the words of each row of a report's table, without its headings.
pub fn rows_of(report: Str, title: Str) -> List<List<Text>> {
  (_, some(rest)) = report.cut_text("\n{title}\n") else panic("the report has no {title}")
  rest.cut_text("\n\n").0.lines()[1..].map(line => line.words().map(word => copy word))
}
