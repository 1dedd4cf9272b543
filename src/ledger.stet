// The merged totals. The only way to change one is to add a shard's next flow line.
import ./flow { Flow }
import ./lines { Count, FlowLine, LineNumber }
import ./total { Total, add_to_flow }

pub type Verdict =
  | counted
  | repeated     // A line with this number has been counted already.
  | skips_ahead  // The lines before it are missing.

pub spec data Entry { interface: Text, line: FlowLine }

pub type Ledger {
  pub readonly totals: Map<Flow, Total> = Map(),
  line_counts: Map<Text, Count> = Map(),
  pub readonly counted: ProofOnly<List<Entry>> = proof_only([]),
}
  // Each total is exactly the sum of the lines that were counted for its flow.
  claim every flow: Flow {
    total_of(@totals, flow).packets == packets_of(@counted, flow)
  }
  claim every flow: Flow { total_of(@totals, flow).bytes == bytes_of(@counted, flow) }

  // No line is counted twice.
  claim every later in 0..@counted.size {
    every earlier in 0..later { not is_same_line(@counted[earlier], @counted[later]) }
  }
  claim every entry in @counted {
    entry.line.number <= (@line_counts.get(entry.interface) else 0)
  }

spec fn total_of(totals: Map<Flow, Total>, flow: Flow) -> Total { totals.get(flow) else Total {} }

spec fn packets_of(entries: [Entry], flow: Flow) -> Int {
  entries.sum(entry => if entry.line.header.flow() == flow { entry.line.packets } else { 0 })
}

spec fn bytes_of(entries: [Entry], flow: Flow) -> Int {
  entries.sum(entry => if entry.line.header.flow() == flow { entry.line.bytes } else { 0 })
}

spec fn is_same_line(a: Entry, b: Entry) -> Bool {
  a.interface == b.interface and a.line.number == b.line.number
}

pub fn Ledger.new() -> Ledger {
  claim result.totals.is_empty() and result.line_counts.is_empty() and result.counted.is_empty()

  Ledger {}
}

pub fn Ledger.lines_counted(self, interface: Str) -> Count { @line_counts.get(interface) else 0 }

pub fn Ledger.next_number(self, interface: Str) -> LineNumber { @lines_counted(interface) + 1 }

pub fn Ledger.add(edit self, interface: Text, line: FlowLine) -> Verdict {
  // An interface's next line is always counted, and no other line changes anything.
  claim (result is :counted) == (line.number == (old self).lines_counted(interface) + 1)
  claim (result is :repeated) == (line.number <= (old self).lines_counted(interface))
  claim if result is :counted {
    @counted == old @counted + [Entry { interface, line }]
      and @lines_counted(interface) == line.number
  } else {
    identical(self, old self)
  }

  claim every other: Text {
    other == interface or @lines_counted(other) == (old self).lines_counted(other)
  }

  expected = @next_number(interface)
  if line.number < expected { return :repeated }
  if line.number > expected { return :skips_ahead }

  add_to_flow(edit @totals, line.header.flow(), line.total())
  @line_counts[interface] = line.number
  @counted = proof_only(@counted + [Entry { interface, line }])
  :counted
}
