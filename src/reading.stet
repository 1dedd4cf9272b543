// What a child's output means, from its bytes on. Only claims use this, and `Shard.read` is proved
// to follow it.
import ./ledger { Entry }
import ./lines { Message }

pub type Phase =
  | not_ready
  | capturing
  | ignored  // The child has misbehaved, or there's no child.

// All that one interface's output decides.
pub spec data Reading {
  interface: Text,
  phase: Phase,
  until: Moment,         // The latest time that a child has vouched for.
  last_number: Int,      // The number of the interface's latest counted line.
  counted: List<Entry>,  // The counted lines of all interfaces, in order.
}

// The lines that have their newline, without it.
pub spec fn whole_lines(output: [u8]) -> List<List<u8>> {
  parts = output.parts('\n')
  parts[..parts.size - 1]
}

// What comes after the last newline.
pub spec fn unfinished_line(output: [u8]) -> List<u8> {
  parts = output.parts('\n')
  parts[parts.size - 1]
}

// With its newline, a line may have 512 bytes.
pub spec fn is_too_long(line: [u8]) -> Bool { line.size >= 512 }

pub spec fn message_in(line: [u8]) -> Message? {
  if is_too_long(line) { none } else { lines.parse_message(line) }
}

pub spec fn Reading.after_message(self, message: Message?) -> Reading {
  match (@phase, message) {
    (:not_ready, some(:ready(time))) => Reading { ..self, phase: :capturing, until: time }
    (:capturing, some(:until(time))) => Reading { ..self, until: time }
    (:capturing, some(:flow(line))) if line.number <= @last_number => self
    (:capturing, some(:flow(line))) if line.number == @last_number + 1 => Reading {
      ..self,
      last_number: line.number,
      counted: @counted + [Entry { interface: @interface, line }],
    }
    else => Reading { ..self, phase: :ignored }
  }
}

pub spec fn Reading.after_lines(self, whole: [List<u8>]) -> Reading {
  latest = whole.last() else return self
  @after_lines(whole[..whole.size - 1]).after_message(message_in(latest))
}

// An unfinished line changes nothing, unless it's too long already.
pub spec fn Reading.after_output(self, output: [u8]) -> Reading {
  after = @after_lines(whole_lines(output))
  if is_too_long(unfinished_line(output)) { Reading { ..after, phase: :ignored } } else { after }
}

// A pipe may cut the output anywhere, and reading the pieces in turn is like reading it whole.
pub proof fn cuts_make_no_difference(start: Reading, first: [u8], second: [u8]) {
  require first.size + second.size <= Size.max_items()

  spec rest = unfinished_line(first) + second
  claim start.after_output(first).after_output(rest) == start.after_output(first + second)
  claim unfinished_line(rest) == unfinished_line(first + second)

  parts_of_joined(first, second)
  prove whole_lines(first + second) == whole_lines(first) + whole_lines(rest)
  after_joined_lines(start, whole_lines(first), whole_lines(rest))
  ignored_stays_ignored(
    Reading { ..start.after_lines(whole_lines(first)), phase: :ignored },
    whole_lines(rest),
  )
  if is_too_long(unfinished_line(first)) and whole_lines(rest).size > 0 {
    after_joined_lines(
      start.after_lines(whole_lines(first)),
      whole_lines(rest)[..1],
      whole_lines(rest)[1..],
    )
    ignored_stays_ignored(
      Reading { ..start.after_lines(whole_lines(first)), phase: :ignored },
      whole_lines(rest)[1..],
    )
  }
}

proof fn parts_of_joined(first: [u8], second: [u8]) {
  claim (first + second).parts('\n')
    == whole_lines(first) + (unfinished_line(first) + second).parts('\n')
  claim (unfinished_line(first) + second).parts('\n')[0].size >= unfinished_line(first).size
  decreases first.size

  end = first.find_or_end('\n')
  if end < first.size {
    parts_of_joined(first[end + 1..], second)
    prove first + second == first[..end] + ['\n'] + (first[end + 1..] + second)
    parts_join(first[..end], '\n', first[end + 1..] + second)
  }
}

proof fn after_joined_lines(start: Reading, first: [List<u8>], second: [List<u8>]) {
  claim start.after_lines(first + second) == start.after_lines(first).after_lines(second)
}

proof fn ignored_stays_ignored(start: Reading, whole: [List<u8>]) {
  claim if start.phase is :ignored { start.after_lines(whole) == start }
}
