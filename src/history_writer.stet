// Adds to a history. Its file only ever holds a beginning of what the run has to say, so however
// a save is cut short, nothing is there twice or out of order.
import io
import ./history { Sampling }
import ./history_end
import ./history_file

pub type Refusal =
  | not_a_history
  | other_rate(Int)
  | other_key
  | malformed_end
  | in_use
  | is_the_report
  | unwritable(io.Error)

pub Refusal is Shown {
  fn text(self) -> LogLine {
    match self {
      :not_a_history => "the file isn't a history"
      :other_rate(rate) => "it has another rate, {rate}"
      :other_key => "it has another key"
      :malformed_end => "it has a malformed line at its end"
      :in_use => "it's in use by another run"
      :is_the_report => "it's also the report file"
      :unwritable(error) => "{error}"
    }
  }
}

type Origin = missing | empty | written

// This doesn't use an `io.Appender`. A run has to keep its lock throughout, and one turn of those
// can't recover from every failure.
pub type HistoryWriter {
  path: Path,
  origin: Origin,  // How this run found the file.
  file: io.File,   // Its lock keeps other runs out until this one ends.
  saved_size: Size = 0,
  max_size: Size,  // The file can only be larger if another program has added to it.
  needs_cut: Bool = true,  // Whether an earlier run or a failed sync may have left an end.
  unsaved: Deque<List<u8>> = Deque(),  // Each piece is written and synced before the next.
}

// Starts a history in a missing or empty file. Nothing else changes until the first `flush`.
pub fn HistoryWriter.open(path: Path, sampling: Sampling, report_file: Path?) -> HistoryWriter {
  var writer = HistoryWriter.lock(path) catch e {
    fail if e.reason is :busy { Refusal.in_use } else { Refusal.unwritable(e) }
  }

  writer.prepare(sampling, report_file) catch e {
    writer.give_up()
    fail match e {
      Refusal(refusal) => refusal
      io.Error(error) => Refusal.unwritable(error)
    }
  }

  writer
}

fn HistoryWriter.lock(path: Path) -> HistoryWriter {
  was_missing = io.stat_no_follow(path) is none
  file = io.open_to_write(path, durable: false)
  if file.stat().kind is not :file { fail file.error(:not_file) }
  file.lock(wait: 0s)
  size = file.size()
  origin: Origin = if size > 0 { :written } else if was_missing { :missing } else { :empty }
  HistoryWriter { path, origin, file, max_size: size }
}

fn HistoryWriter.prepare(edit self, sampling: Sampling, report_file: Path?) {
  // Only now does the history exist for sure, under any name that leads to it.
  if report_file is some(file) and io.is_same_file(@path, file) { fail Refusal.is_the_report }

  io.sync_parent(@path)
  @saved_size = history_end.saved_size(@file)
  if @saved_size > 0 { return check_saved(@file, @saved_size, sampling) }

  if not history_file.starts_afresh(@file) { fail Refusal.not_a_history }
  @add(sampling.line())
  if @origin is not :written { @flush() }
}

fn check_saved(file: io.File, size: Size, sampling: Sampling) {
  first_line = history_file.line_at(file, 0) else fail Refusal.not_a_history
  found = history.parse_first_line(first_line) else fail Refusal.not_a_history
  if found.rate != sampling.rate { fail Refusal.other_rate(found.rate) }
  if found.key_word != sampling.key_word { fail Refusal.other_key }
  if not history_end.is_between_records(file, size) { fail Refusal.malformed_end }
}

// Puts the file back as it was, for a run that's refused before its first `flush`.
pub fn HistoryWriter.give_up(edit self) {
  match @origin {
    :missing => io.remove(@path)
    :empty => if @max_size > 0 { @cut_to(0) }
    :written => {}
  } catch e {
    Log.line("flowsup: a new history was left behind: {e}")
  }
}

pub fn HistoryWriter.add(edit self, text: Str) {
  for piece in text.bytes.chunks(history_end.max_unsynced_bytes) { @unsaved.push_back(piece) }
}

// Saves all that has been added. If that fails, the next call goes on from what was saved.
pub fn HistoryWriter.flush(edit self) {
  @check_untouched()
  if @needs_cut { @cut_to(@saved_size) }
  while @unsaved.first() is some(piece) {
    @save_piece(piece)
    _ = @unsaved.pop_front()
  }
}

fn HistoryWriter.save_piece(edit self, piece: [u8]) {
  // What a failed write leaves may stay, since the next try puts the same bytes in the same place.
  @max_size = @saved_size + piece.size
  @file.write_at(@saved_size, piece)
  @file.sync() catch e {
    // Those bytes would still read back, and the next run would take them for saved.
    @cut_to(@saved_size) catch _ {}  // The next flush tries again.
    fail e
  }

  @saved_size += piece.size
}

// Otherwise a save could go to a file that has been removed, or write over another program's lines.
fn HistoryWriter.check_untouched(self) {
  named = io.stat(@path) else fail @file.error(:missing)
  if not (named.is_same_file(@file.stat()) and @saved_size <= named.size <= @max_size) {
    fail @file.error(:changed)
  }
}

// The cut is synced, or a power cut could mix the old end with a new one. Unlike `File.resize`,
// this works after a failed sync.
fn HistoryWriter.cut_to(edit self, size: Size) {
  @needs_cut = true
  match Disk.truncate_and_reopen(@file.handle, size) {
    :ok(handle) => @file = io.File.of(handle, @file.name)
    :failed(reason) => fail @file.error(reason)
  }

  @needs_cut = false
  @max_size = size
}
