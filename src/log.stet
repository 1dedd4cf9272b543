// A log that never waits for its reader. Lines that standard error has no room for are kept for
// later, or dropped and counted.
import exec
import net
import system { LogLevel, LogRecord }
import tasks

// A thousand interfaces can log more at once than a pipe holds, even if its reader keeps up.
const max_backlog_bytes = 1 << 20

// A stuck log may delay the exit by a second at most. `flush` and then `finish` take 0.7 s.
const flush_limit = 300ms
const last_line_limit = 100ms

const line_added = tasks.Notify.new()

pub port ErrorStream {
  // Returns how many bytes there was room for, without waiting.
  write_some(bytes: [u8]) -> Int
    guarded claim 0 <= result <= bytes.size

  wait_for_room() within forever -> ready
}

// There's no Conn if the system couldn't give one, as a simulated one can't. Writes then block.
pub type StandardError { conn: net.ConnId? }

pub fn StandardError.open() -> StandardError {
  // It's never closed, since that would end standard error for the whole program.
  StandardError { conn: if Exec.standard_stream(:error) is :ok(conn) { conn } else { none } }
}

pub StandardError is ErrorStream {
  fn write_some(self, bytes: [u8]) -> Int {
    conn = @conn else {
      _ = Stderr.write(bytes)
      return bytes.size
    }

    match Net.write_some(conn, bytes) {
      :sent(count) => count
      :closed | :secured => bytes.size  // The reader has gone, or the disk is full.
    }
  }

  fn wait_for_room(self) -> ErrorStream.wait_for_room {
    conn = @conn else return :ready
    match Net.wait_for_any([], [conn]) {
      :ready(_) => :ready
      :timed_out => :timed_out
      :canceled => :canceled
      :malformed => :malformed
    }
  }
}

pub shared port Backlog = Lines { add, write, drop_waiting, is_empty }

// What's still to be written, in this order.
pub type Lines {
  max_waiting_bytes: Int,
  rest: List<u8> = [],  // The end of a line that the stream has taken a part of.
  waiting: Deque<Text> = Deque(),
  waiting_bytes: Int = 0,
  dropped: Int = 0,  // One line will say how many.
}

pub fn Lines.new(max_waiting_bytes: Int = max_backlog_bytes) -> Lines {
  Lines { max_waiting_bytes }
}

fn Lines.is_empty(self) -> Bool { @rest.is_empty() and @waiting.is_empty() and @dropped == 0 }

fn Lines.add(edit self, line: Text) {
  @write()

  // Once one is dropped, all are until that's been said, so the count stands just where they would.
  if @dropped > 0 or @waiting_bytes >= @max_waiting_bytes {
    @dropped += 1
  } else {
    @waiting_bytes += line.size
    @waiting.push_back(line)
    @write()
  }

  if not @is_empty() { line_added.wake_all() }
}

// Writes as much as there's room for, a line at a time, since a pipe never splits a short write.
fn Lines.write(edit self) {
  while not @is_empty() {
    next: List<u8> = if not @rest.is_empty() {
      @rest
    } else if @waiting.first() is some(line) {
      line.bytes
    } else {
      noun = if @dropped == 1 { "line" } else { "lines" }
      "flowsup: the log was full, and dropped {@dropped} {noun}\n".bytes
    }

    sent = ErrorStream.write_some(next)
    if sent == 0 { return }
    if @rest.is_empty() {
      if @waiting.pop_front() is some(line) { @waiting_bytes -= line.size } else { @dropped = 0 }
    }

    @rest = copy next[sent..]
  }
}

fn Lines.drop_waiting(edit self) {
  @dropped += @waiting.size
  @waiting.clear()
  @waiting_bytes = 0
}

pub data QueuedLog {}

pub QueuedLog is Log {
  fn line(self, line: LogLine) { Backlog.add("{line.unquoted()}\n") }
  fn record(self, record: LogRecord) { Backlog.add("{record.text().unquoted()}\n") }
  fn is_enabled(self, _level: LogLevel) -> Bool { true }
}

// Writes lines as soon as there's room for them, until it's canceled.
pub fn keep_writing() {
  while line_added.wait_until(() => not Backlog.is_empty()) and write_backlog() {}

  // Even if the wait broke, this mustn't return, since that would cancel the work beside it.
  _ = tasks.sleep(forever)
}

// Gives the reader a moment to take what's waiting.
pub fn flush() { _ = tasks.limit_waits(flush_limit, write_backlog) }

// Flushes for the last time. If the reader is too slow, it may still be told what it has missed.
pub fn finish() {
  flush()
  Backlog.drop_waiting()
  _ = tasks.limit_waits(last_line_limit, write_backlog)
}

// Returns false if it was interrupted.
fn write_backlog() -> Bool {
  loop {
    Backlog.write()
    if Backlog.is_empty() { return true }
    if ErrorStream.wait_for_room() is not :ready { return false }
  }
}
