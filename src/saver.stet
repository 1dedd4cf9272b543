// Opens a run's report file and its history, saves them, and says when the next save is due. A run
// may have either file, both or neither.
import ./history { Sampling }
import ./history_writer { HistoryWriter }
import ./report_file
import ./sampling { Sampler }
import ./shard { Shard }

pub data SaveOptions { report_file: Path?, history_file: Path?, interval: Duration }

pub type Saver {
  options: SaveOptions,
  history: HistoryWriter?,
  pub readonly next_save: MonotonicTime = MonotonicTime.distant_future(),
}

// Fails if the history is refused, or if the report file is a history.
pub fn Saver.open(options: SaveOptions, sampler: Sampler) -> Saver {
  // Every save checks this again. Checking first refuses the run before it locks or starts a
  // history, and gives the same reason whatever else is wrong with that one.
  if options.report_file is some(file) { _ = report_file.check(file) }

  var saver = Saver { options, history: open_history(options, sampler) }
  if saver.keeps_report() or saver.keeps_history() { saver.schedule_next_save() }
  saver
}

fn open_history(options: SaveOptions, sampler: Sampler) -> HistoryWriter? {
  sampling = Sampling { rate: sampler.rate, key_word: sampler.key.word() }
  HistoryWriter.open(try options.history_file, sampling, options.report_file)
}

pub fn Saver.keeps_report(self) -> Bool { @options.report_file is not none }
pub fn Saver.keeps_history(self) -> Bool { @history is not none }
pub fn Saver.is_due(self) -> Bool { @next_save <= Clock.monotonic() }

// The interval starts now, so that a slow save leaves time to read from the children.
pub fn Saver.schedule_next_save(edit self) { @next_save = Clock.monotonic() + @options.interval }

// This can't be undone, so it has to be the last step that may refuse the run. If it fails, it puts
// the history back as it was, so that mustn't have been saved yet.
pub fn Saver.save_first_report(edit self, text: Str) {
  file = @options.report_file else return
  report_file.save(file, text) catch e {
    if edit @history is some(writer) { writer.give_up() }
    fail e
  }
}

// Logs a failure and returns false. Capture goes on, since the next save will have everything.
pub fn Saver.try_to_save_report(self, text: Str) -> Bool {
  file = @options.report_file else return true
  report_file.save(file, text) catch e {
    Log.line("flowsup: the report wasn't saved: {e}")
    return false
  }

  true
}

// Logs a failure and returns false. What wasn't saved is kept for the next time.
pub fn Saver.try_to_save_history(edit self, edit shards: [Shard], run_end: Moment?) -> Bool {
  edit writer = @history else return true
  {
    // While saves fail, the shards keep adding to their slices, which takes less memory.
    writer.flush()
    var text = ""
    for edit shard in shards {
      for record in shard.take_records(run_end) { text.add(record.text(shard.interface)) }
    }

    writer.add(text)
    writer.flush()
  } catch e {
    Log.line("flowsup: the history wasn't saved: {e}")
    return false
  }

  true
}
