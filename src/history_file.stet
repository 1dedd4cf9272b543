// Reads the lines of a history's file, and tells whether it has begun at all.
import io
import ./history

pub fn line_at(file: io.File, start: Size) -> List<u8>? {
  var reader = file.reader(start)
  next_line(edit reader)
}

// Returns the next line without its newline, or none if there's no more or it's too long.
pub fn next_line(edit reader: io.Reader) -> List<u8>? {
  reader.read_until('\n', history.max_line_bytes) catch io.Error { reason: :too_large, .. } { none }
}

// Returns true if a run would start this file afresh. It's empty, or has only what a run could have
// left that was cut short in its first line.
pub fn starts_afresh(file: io.File) -> Bool {
  if file.size() > history.max_first_line_bytes { return false }

  // A power cut may leave zeros in place of what was written.
  contents = file.read_all()
  written = contents[..contents.find_or_end(0)]
  contents[written.size..].all(byte => byte == 0) and history.begins_first_line(written)
}
