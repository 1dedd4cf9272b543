// Saves a run's report, but never in the place of a history.
import io
import ./history
import ./history_file

pub data IsHistory { file: Text }

pub IsHistory is Shown {
  fn text(self) -> LogLine { "the file {@file} is a history" }
}

pub fn save(path: Path, text: Str) {
  claim before io.save(replaced, _, _) { last check(path) returned _ and replaced == path }

  if io.stat(path) is none {
    // Another run may start a history under this name at any moment.
    if save_if_free(path, text) { return }

    // The name may be a link to a missing file, which has to exist before it can be locked.
    _ = io.open_to_write(path, durable: false)
  }

  _lock = check(path)
  io.save(path, text)
}

fn save_if_free(path: Path, text: Str) -> Bool {
  io.save_new(path, text, wait: 0s) catch io.Error { reason: :exists | :busy, .. } { return false }
  true
}

// Fails if the file is a history, or a run is starting one in it. If a run could start one, this
// returns the file, whose lock keeps such runs out until it's dropped.
pub fn check(path: Path) -> io.File? {
  // A read from a terminal or a pipe would wait, and take someone else's input.
  if io.stat(path)?.kind is not some(:file) { return none }

  file = io.open(path)
  starts_afresh = history_file.starts_afresh(file)
  if starts_afresh {
    file.lock(wait: 0s, shared: true) catch io.Error { reason: :busy, .. } {
      fail IsHistory { file: file.name }
    }
  }

  if file.read_exact(0, history.opening.size) is some(start) and start == history.opening.bytes {
    fail IsHistory { file: file.name }
  }

  if starts_afresh { file } else { none }
}
