// The text of a history. Each line ends with a newline, and the first is
//
//     flowsup history RATE KEY_WORD
//
// Then come slices and gaps, with each interface's in the order that they happened:
//
//     slice INTERFACE START END
//     PROTOCOL ENDPOINT ENDPOINT PACKETS BYTES
//     end
//     gap INTERFACE START END CAUSE
import addr
import time
import ./flow { Flow, Header, Protocol }
import ./gap { Gap }
import ./sampling { Rate, key_word_size }
import ./span { Span }
import ./total { Total }

pub const opening = "flowsup history "

// Without a limit, a damaged file could fill the memory. An interface's name is an argument, which
// Linux limits to 128 KiB, so a run's lines are all shorter.
pub const max_line_bytes = 1 << 20

// The longest that a run writes has the largest rate, a space, a key's word and a newline.
pub const max_first_line_bytes = opening.size + "{Int.max_value()}".size + 1 + key_word_size + 1

// All of a history's runs have to sample the same flows.
pub data Sampling { rate: Rate, key_word: Text }

// One interface's traffic between two confirmed times.
pub data TimeSlice { span: Span, totals: Map<Flow, Total> }

pub type Record = slice(TimeSlice) | gap(Gap)

// Where and when a slice or a gap was. A copy of its file has the same.
pub data InterfaceSpan { interface: Text, span: Span }

// Any line but the first.
pub type Line = slice(InterfaceSpan) | flow(Flow, Total) | end | gap(InterfaceSpan, cause: Text)

// Returns none unless the line begins a slice or is a gap.
pub fn Line.interface_span(self) -> read InterfaceSpan? {
  match self {
    :slice(record) | :gap(record, _) => record
    :flow(_, _) | :end => none
  }
}

pub fn Sampling.line(self) -> Text { "{opening}{@rate} {@key_word}\n" }

pub fn Record.text(self, interface: Str) -> Text {
  match self {
    :slice(slice) => {
      var text = "slice {interface} {span_text(slice.span)}\n"
      for flow, total in slice.totals {
        text.add("{flow.protocol.name} {flow.low} {flow.high} {total.packets} {total.bytes}\n")
      }

      text + "end\n"
    }
    :gap(gap) => "gap {interface} {span_text(gap.span)} {gap.cause.describe()}\n"
  }
}

fn span_text(span: Span) -> Text { "{time.format_ms(span.start)} {time.format_ms(span.end)}" }

pub fn parse_first_line(line: [u8]) -> Sampling? {
  ["flowsup", "history", rate, key_word] = (try line.utf8()).split(' ').list() else return none
  Sampling { rate: try parse_rate(rate), key_word: try parse_word(key_word) }
}

// Returns true if the text is a first line that's cut short anywhere before its newline.
pub fn begins_first_line(text: [u8]) -> Bool {
  if opening.bytes.starts_with(text) { return true }
  some(rest) = text.strip_prefix(opening)?.utf8() else return false

  // The first digits of a rate are a rate too, and likewise for a word.
  (rate, key_word) = rest.cut(' ')
  parse_rate(rate) is not none and match key_word {
    some(begun) => begun.is_empty() or is_one_word(begun)
    none => true
  }
}

pub fn parse_line(line: [u8]) -> Line? {
  words = (try line.utf8()).split(' ').list()
  match words {
    ["end"] => :end
    ["slice", interface, start, end] => :slice(try parse_interface_span(interface, start, end))
    ["gap", interface, start, end, ..] => {
      cause = words[4..].join(" ")
      if cause.is_blank() or cause.chars.any(c => c.is_unsafe_to_print()) { return none }
      :gap(try parse_interface_span(interface, start, end), cause)
    }
    [protocol, source, destination, packets, bytes] => {
      header = Header {
        protocol: try Protocol.from_name(protocol),
        source: try addr.parse_endpoint(source),
        destination: try addr.parse_endpoint(destination),
      }

      :flow(header.flow(), Total {
        packets: try parse_figure(packets),
        bytes: try parse_figure(bytes),
      })
    }
    else => none
  }
}

pub fn is_one_word(name: Str) -> Bool {
  not name.is_empty() and name.chars.all(c => not c.is_space() and not c.is_unsafe_to_print())
}

fn parse_rate(digits: Str) -> Rate? { Rate.of(try digits.parse_digits(10)) }

fn parse_word(text: Str) -> Text? {
  if is_one_word(text) { text } else { none }
}

fn parse_interface_span(interface: Str, start: Str, end: Str) -> InterfaceSpan? {
  InterfaceSpan {
    interface: try parse_word(interface),
    span: Span(try time.parse(start), try time.parse(end)),
  }
}

// A figure is a sum of a child's lines, so it may not fit in an Int.
fn parse_figure(digits: Str) -> i128? {
  if not digits.bytes.all(byte => byte.is_digit()) { return none }
  i128.parse(digits) catch _ { return none }
}
