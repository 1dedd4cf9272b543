// How much traffic there was, in a run's ledger, in a slice or in a window of a history.
import ./flow { Flow }

// An i128 can't be overflowed by any number of lines that a child could write.
pub data Total { packets: i128 = 0, bytes: i128 = 0 }

// Returns none if the sum doesn't fit, since a history's file may hold any figures.
pub fn Total.checked_add(self, more: Total) -> Total? {
  Total {
    packets: try @packets.checked_add(more.packets),
    bytes: try @bytes.checked_add(more.bytes),
  }
}

pub fn add_to_flow(edit totals: Map<Flow, Total>, flow: Flow, more: Total) {
  edit total = totals.get_or_insert(flow, Total {})
  total.packets += more.packets
  total.bytes += more.bytes
}
