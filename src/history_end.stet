// Finds where the saved part of a history ends, by reading back from the end of the file. What
// follows it is a slice or a line that a run is still writing, or that a kill or a power cut left.
import io
import ./history
import ./history_file

// A run syncs at least this often, so a power cut can only damage this much at the end of the file.
pub const max_unsynced_bytes = 1 << 20

const sector_bytes = 512
const block_bytes = 4096

// Returns the file's size without any unfinished last slice or line.
pub fn saved_size(file: io.File) -> Size {
  lines_end = last_line_start(file, intact_size(file), [""])
  record_start = last_line_start(file, lines_end, ["slice ", "gap ", "end\n"])
  if parsed_line_at(file, record_start) is some(:slice(_)) { record_start } else { lines_end }
}

// A power cut may lose one sector of a save and keep later ones. The lost one ends with zeros,
// which no line has. Returns a place in the first such sector, or else the file's size.
fn intact_size(file: io.File) -> Size {
  size = file.size()
  start = max(size - max_unsynced_bytes - 1, 0)
  tail = read_between(file, start, size)

  // Zeros that began any earlier are other damage, and what follows them was saved.
  if tail.size > max_unsynced_bytes and tail[0] == 0 { return size }
  for at in (start + 1).round_up(sector_bytes) - 1..size by sector_bytes {
    if tail[at - start] == 0 { return at }
  }

  size
}

// Returns true if a slice or a gap can follow the line that ends at `end`.
pub fn is_between_records(file: io.File, end: Size) -> Bool {
  start = last_line_start(file, end - 1, [""])
  start == 0 or parsed_line_at(file, start) is some(:end | :gap(_, _))
}

// Returns the start of the last line that has one of these openings before `end`, or else 0.
fn last_line_start(file: io.File, end: Size, openings: [Str]) -> Size {
  overlap = openings.map(opening => opening.size).max() else 0
  var block_end = end
  while block_end > 0 {
    start = max(block_end - block_bytes, 0)
    block = read_between(file, start, min(block_end + overlap, end))
    for at in reverse 0..block_end - start {
      if block[at] == '\n' and openings.any(opening => block[at + 1..].starts_with(opening)) {
        return start + at + 1
      }
    }

    block_end = start
  }

  0
}

fn parsed_line_at(file: io.File, start: Size) -> history.Line? {
  history.parse_line(try history_file.line_at(file, start))
}

// Fails with `busy`, as a Reader does, if the file has become shorter.
fn read_between(file: io.File, start: Int, end: Int) -> List<u8> {
  file.read_exact(start, end - start) else fail file.error(:busy)
}
