// What a child's output means, from its bytes on. Only claims use this, and `Shard.read` is proved
// to follow it.
import ./ledger { Entry }
import ./lines { Message }

pub type Phase =
  | not_ready
  | capturing
  | ignored  // The child has misbehaved, or there's no child.

// All that one interface's output decides.
pub spec data Reading {
  interface: Text,
  phase: Phase,
  until: Moment,         // The latest time that a child has vouched for.
  is_mid_batch: Bool,    // Whether a flow line has come since then.
  last_number: Int,      // The number of the interface's latest counted line.
  counted: List<Entry>,  // The counted lines of all interfaces, in order.
}

// The lines that have their newline, without it.
pub spec fn whole_lines(output: [u8]) -> List<List<u8>> {
  parts = output.parts('\n')
  parts[..parts.size - 1]
}

// What comes after the last newline.
pub spec fn unfinished_line(output: [u8]) -> List<u8> {
  parts = output.parts('\n')
  parts[parts.size - 1]
}

// With its newline, a line may have 512 bytes.
pub spec fn is_too_long(line: [u8]) -> Bool { line.size >= 512 }

pub spec fn message_in(line: [u8]) -> Message? {
  if is_too_long(line) { none } else { lines.parse_message(line) }
}

pub spec fn Reading.after_message(self, message: Message?) -> Reading {
  match (@phase, message) {
    (:not_ready, some(:ready(time))) => Reading {
      ..self,
      phase: :capturing,
      until: time,
      is_mid_batch: false,
    }
    (:capturing, some(:until(time) | :jumped(time))) => Reading {
      ..self,
      until: time,
      is_mid_batch: false,
    }
    (:capturing, some(:flow(line))) if line.number <= @last_number => Reading {
      ..self,
      is_mid_batch: true,
    }
    (:capturing, some(:flow(line))) if line.number == @last_number + 1 => Reading {
      ..self,
      is_mid_batch: true,
      last_number: line.number,
      counted: @counted + [Entry { interface: @interface, line }],
    }
    else => Reading { ..self, phase: :ignored }
  }
}

pub spec fn Reading.after_lines(self, whole: [List<u8>]) -> Reading {
  latest = whole.last() else return self
  @after_lines(whole[..whole.size - 1]).after_message(message_in(latest))
}

// An unfinished line changes nothing, unless it's too long already.
pub spec fn Reading.after_output(self, output: [u8]) -> Reading {
  after = @after_lines(whole_lines(output))
  if is_too_long(unfinished_line(output)) { Reading { ..after, phase: :ignored } } else { after }
}

// Nothing is made up: whatever gets counted is a whole line of this interface's output.
pub proof fn only_written_lines_are_counted(start: Reading, whole: [List<u8>]) {
  spec counted = start.after_lines(whole).counted
  claim start.counted.is_prefix_of(counted)
  claim every at in start.counted.size..counted.size {
    counted[at].interface == start.interface
      and any line in whole { message_in(line) == some(:flow(counted[at].line)) }
  }

  claim start.after_lines(whole).interface == start.interface

  if whole.size > 0 {
    only_written_lines_are_counted(start, whole[..whole.size - 1])
  }
}

spec fn flow_entries(interface: Text, whole: [List<u8>]) -> List<Entry> {
  whole.flat_map(text => if message_in(text) is some(:flow(line)) {
    [Entry { interface, line }]
  } else {
    []
  })
}

// Nothing is lost: if a child keeps to the format and numbers its lines in turn, they all count.
pub proof fn every_line_of_a_good_child_is_counted(start: Reading, whole: [List<u8>]) {
  require start.phase is :capturing
  require every text in whole { message_in(text) is some(:flow(_) | :until(_) | :jumped(_)) }

  spec written = flow_entries(start.interface, whole)

  require every at, entry in written { entry.line.number == start.last_number + 1 + at }

  spec after = start.after_lines(whole)
  claim after.counted == start.counted + written and after.phase is :capturing
  claim after.last_number == start.last_number + written.size and after.interface == start.interface

  if whole.size > 0 {
    every_line_of_a_good_child_is_counted(start, whole[..whole.size - 1])
  }
}

// A pipe may cut the output anywhere, and reading the pieces in turn is like reading it whole.
pub proof fn cuts_make_no_difference(start: Reading, first: [u8], second: [u8]) {
  require first.size + second.size <= Size.max_items()

  spec rest = unfinished_line(first) + second
  claim start.after_output(first).after_output(rest) == start.after_output(first + second)
  claim unfinished_line(rest) == unfinished_line(first + second)

  parts_of_joined(first, second)
  prove whole_lines(first + second) == whole_lines(first) + whole_lines(rest)
  if is_too_long(unfinished_line(first)) and whole_lines(rest).size > 0 {
    after_joined_lines(
      start.after_lines(whole_lines(first)),
      whole_lines(rest)[..1],
      whole_lines(rest)[1..],
    )
    ignored_stays_ignored(
      Reading { ..start.after_lines(whole_lines(first)), phase: :ignored },
      whole_lines(rest)[1..],
    )
  }
}

proof fn parts_of_joined(first: [u8], second: [u8]) {
  claim (first + second).parts('\n')
    == whole_lines(first) + (unfinished_line(first) + second).parts('\n')
  claim (unfinished_line(first) + second).parts('\n')[0].size >= unfinished_line(first).size
  decreases first.size

  end = first.find_or_end('\n')
  if end < first.size { parts_of_joined(first[end + 1..], second) }
}

proof fn after_joined_lines(start: Reading, first: [List<u8>], second: [List<u8>]) {
  claim start.after_lines(first + second) == start.after_lines(first).after_lines(second)
}

proof fn ignored_stays_ignored(start: Reading, whole: [List<u8>]) {
  claim if start.phase is :ignored { start.after_lines(whole) == start }
}
