import system { FakeDisk, FakeLog }
import ./history_reader
import ./history_samples { first_line, flow_line, gap_line, slice_line, slice_of }
import ./summary { Query }
import ./timeline { Window }

with Fs, Disk, FileInfo, FileControl = FakeDisk.new(), Log = FakeLog.new()

const sampling = Sampling { rate: 4, key_word: "9f3c0a71" }

fn open(report_file: Path? = none) -> HistoryWriter {
  HistoryWriter.open("history", sampling, report_file)
}

fn contents() -> Text { io.read_text("history") }

fn refusal_to_open() -> Refusal? {
  _ = open() catch e { return e }
  none
}

fn HistoryWriter.save(edit self, text: Str) {
  @add(text)
  @flush()
}

test "a missing or empty file starts a history" {
  if each(true, false) { Fs.files["history"] = [] }
  var writer = open()
  expect contents() == first_line
  writer.save(slice_of(1))
  writer.save(gap_line)
  expect contents() == "{first_line}{slice_of(1)}{gap_line}"
}

test "wherever a history was cut, the next run drops just the unfinished slice or line" {
  var saved = ""
  for text in [copy first_line, slice_of(2), gap_line, slice_of(0)] {
    for cut in 0..text.size {
      Fs.files["history"] = "{saved}{text[..cut]}".bytes
      var writer = open()
      writer.save(slice_of(1))
      expect contents() == "{if saved.is_empty() { first_line } else { saved }}{slice_of(1)}"
    }

    saved.add(text)
  }
}

test "a first line that a power cut turned to zeros is unfinished" {
  Fs.files["history"] = List.filled(first_line.size, u8(0))
  var writer = open()
  writer.flush()
  expect contents() == first_line
}

test "a file that can't be carried on is refused, and keeps even its unfinished end" {
  (text, refusal): (Text, Refusal) = each(
    ("notes", :not_a_history),
    ("notes\n", :not_a_history),
    ("\n", :not_a_history),
    ("flowsup history of art", :not_a_history),
    ("\u{0}".repeat(512), :not_a_history),
    (slice_line, :not_a_history),
    ("flowsup history 5 9f3c0a71\n{slice_line}", :other_rate(5)),
    ("flowsup history 4 9f3c0a72\n{slice_line}", :other_key),
    ("{first_line}{slice_of(1)}notes\n", :malformed_end),
    ("{first_line}{slice_line}{slice_line}", :malformed_end),
  )

  Fs.files["history"] = text.bytes
  expect refusal_to_open() == refusal and contents() == text
}

test "only one run has a history at a time" {
  var first = open()
  expect open() fails :in_use
  first.save(gap_line)
  _ = take first
  _ = open()
  expect contents() == "{first_line}{gap_line}"
}

test "a refused run leaves a missing, empty or unfinished history as it was" {
  before: Text? = each(none, "", "flowsup hi", "{first_line}{slice_line}")
  if before is some(text) { Fs.files["history"] = text.bytes }
  if each(true, false) {
    expect open(report_file: "./history") fails :is_the_report
  } else {
    var writer = open()
    writer.give_up()
  }

  expect Fs.files.get("history").map(bytes => bytes.utf8_lossy()) == before
}

test "a history that can't be started is refused, and isn't left behind" {
  Fs.free_bytes = each(0, 10)
  expect open() fails :unwritable(io.Error { reason: :full, .. })
  expect not Fs.files.has("history")
}

test "whichever writes and syncs fail, the next save makes up for them, and survives a power cut" {
  var writer = open()
  writer.save(gap_line)
  Fs.failing_changes = [each(0..4), each(0..4), each(0..4)]
  for _ in 0..8 {
    writer.save(slice_of(200)) catch _ {}
  }

  writer.flush()
  expect open() fails :in_use
  Disk.restart(0)
  expect contents() == "{first_line}{gap_line}{slice_of(200).repeat(8)}"
}

test "saves fail while the file is moved away, and go on once it's back" {
  var writer = open()
  io.rename("history", "archive")
  if each(true, false) { io.save("history", first_line) }
  expect writer.save(gap_line) fails io.Error { .. }
  io.rename("archive", "history")
  writer.flush()
  expect contents() == "{first_line}{gap_line}"
}

test "a file that another program has cut or added to is left alone" {
  var writer = open()
  other = io.open_to_write("history")
  if each(true, false) { other.resize(0) } else { other.add("notes\n") }
  before = contents()
  expect writer.save(gap_line) fails io.Error { reason: :changed, .. }
  expect contents() == before
}

fn packets_reported(paths: [Path] = ["history"]) -> i128 {
  (_, summary) = history_reader.summarize(paths, Query { window: Window {} })
  summary.totals.values().sum(total => total.packets)
}

type Cut = Int where 0 <= it <= 28
type Ending = zeros(u8) | other(List<u8>)

test "beside a history, a report passes over just the files that a run would start afresh" (
  cut: Cut,
  ending: Ending,
) {
  begun = each(copy first_line, "flowsup history 10 0b7e55d2\n").first_bytes(cut).trim_suffix("\n")
  rest = match ending {
    :zeros(count) => List.filled(count, u8(0))
    :other(bytes) => bytes.filter(byte => byte != '\n')
  }

  Fs.files["history"] = concat([begun, rest])
  Fs.files["archive"] = "{first_line}{slice_of(3)}".bytes
  paths: List<Path> = each(["history", "archive"], ["archive", "history"])
  packets: i128? = some(packets_reported(paths)) catch history_reader.BadLine {
    file: "history",
    number: 1,
    ..,
  } {
    none
  }

  expect packets == if refusal_to_open() is none { some(3) } else { none }
}

test "a power cut that tears a save anywhere leaves whole slices, and the next run adds to them" {
  set_time_limit(120s)
  Fs.files["history"] = "{first_line}{slice_of(20)}{slice_line}{flow_line.repeat(50)}".bytes
  {
    var writer = open()
    Disk.power_loss_after = each(0..6)
    writer.save(slice_of(20).repeat(5))
  } catch _ {}

  Disk.restart(each(0..40))
  packets = packets_reported()
  var writer = open()
  writer.save(gap_line)
  expect packets >= 20
  expect contents() == "{first_line}{slice_of(20).repeat(Int(packets) / 20)}{gap_line}"
}

test "a save of several MiB is never far ahead of its last sync, and goes on after a failure" {
  set_time_limit(120s)
  slice = slice_of(1000)
  var writer = open()
  Fs.failing_changes = [each(0..6)]
  expect writer.save(slice.repeat(80)) fails io.Error { .. }
  writer.flush()
  expect contents() == "{first_line}{slice.repeat(80)}"
  expect Disk.write_at.calls.all(call => call.args.data.size <= 1 << 20)
  expect Disk.sync_yielding.calls.size >= Disk.write_at.calls.count(call => call.result == :done)
}

test "zeros that no power cut could have left are a malformed line, and nothing is dropped" {
  set_time_limit(120s)
  (slices, start, end) = each((2, 520, 530), (40, 512, 1024), (40, 512, 1 << 19))
  var damaged = "{first_line}{slice_of(1000).repeat(slices)}".into_bytes()
  for at in start..end { damaged[at] = 0 }
  Fs.files["history"] = damaged

  expect packets_reported() fails history_reader.BadLine { number: 16, .. }
  var writer = open()
  writer.save(gap_line)
  expect Fs.files["history"] == concat([damaged, gap_line])
}
