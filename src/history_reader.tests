import system { FakeDisk }
import time
import ./history_report
import ./history_samples {
  Ms, Name, Port, first_line, flow_line, gap_line, query_of, slice_line, slice_of,
}
import ./samples { at, rows_of }
import ./timeline { Window }

with Fs, Disk, FileInfo, FileControl = FakeDisk.new()

// Returns how many packets and gaps the history has.
fn counts(contents: [u8]) -> (i128, Int) {
  Fs.files["history"] = contents
  (_, summary) = summarize(["history"], Query { window: Window {} })
  gaps = summary.interfaces.values().sum(interface => interface.timeline.gaps.size)
  (summary.totals.values().sum(total => total.packets), gaps)
}

test "wherever a history is cut, just its whole slices and gaps count" {
  records = [(slice_of(1), 1, 0), (gap_line, 0, 1), (slice_of(2), 2, 0)]
  zeros = "\u{0}".repeat(each(0, 5000))
  var saved: Text = first_line, expected: (i128, Int) = (0, 0)
  for (text, packets, gaps) in records {
    for cut in 0..text.size { expect counts("{saved}{text[..cut]}{zeros}") == expected }
    saved.add(text)
    expected = (expected.0 + packets, expected.1 + gaps)
  }

  expect counts(saved + zeros) == (3, 1)
}

test "an unfinished slice is found however its first line falls across blocks" {
  unfinished = "{slice_line}{flow_line.repeat(129)}"
  for padding in 0..50 {
    last_line = "tcp 10.0.0.1:1 10.0.0.2:2 1 {"0".repeat(padding)}1\n"
    expect counts("{first_line}{slice_of(1)}{unfinished}{last_line}") == (1, 0)
  }
}

test "a malformed line is refused with its number" {
  (rest, number): (Text, Int) = each(
    ("nonsense\n", 5),
    ("\n{slice_of(1)}", 5),
    (flow_line, 5),
    ("end\n", 5),
    (first_line, 5),
    ("slice eth0 now then\n", 5),
    ("{slice_line}{flow_line}tcp\nend\n", 7),
    ("{slice_line}{flow_line}{gap_line}", 7),
    ("{slice_line}{flow_line}{slice_line}", 7),
    ("{gap_line.trim_end()}{"d".repeat(1 << 20)}\n", 5),
  )

  expect counts("{first_line}{slice_of(1)}{rest}") fails BadLine {
    file: "history",
    number,
    problem: :malformed,
  }
}

test "a file without a whole first line isn't a history" {
  contents: Text = each("", "flowsup history 4 k", "notes\n", slice_of(1))
  expect counts(contents) fails BadLine { file: "history", number: 1, problem: :malformed }
}

test "a read that finds the file shorter starts again, and counts nothing twice" {
  Disk.size.answer_next(:ok(1000))
  expect counts("{first_line}{slice_of(2)}") == (2, 0)
}

data Entry { interface: Name, start: Ms, end: Ms, flow: Port? }  // With no flow, it's a gap.
data Archive { entries: List<Entry>, is_cut_short: Bool }

fn Entry.text(self) -> Text {
  rest = "{@interface.name} {at(@start)} {at(@end)}"
  port = @flow else return "gap {rest} went silent\n"
  "slice {rest}\ntcp 10.0.0.1:1 10.0.0.2:{port} 1 60\nend\n"
}

fn Archive.records(self) -> Text { @entries.map(entry => entry.text()).join("") }

fn report_on(paths: [Path], query: Query) -> Text {
  (rate, summary) = summarize(paths, query)
  history_report.render(rate, summary, none)
}

// Returns the files' paths. Each file's name ends with its position.
fn save_all(archives: [Archive]) -> List<Path> {
  var paths = List<Path>()
  for number, archive in archives {
    unfinished = if archive.is_cut_short { "{slice_line}{flow_line}tcp" } else { "" }
    Fs.files["part{number}"] = "{first_line}{archive.records()}{unfinished}".bytes
    paths.push("./part{number}")
  }

  paths
}

fn refusal(paths: [Path], query: Query) -> Text? {
  _ = summarize(paths, query) catch e { return "{e}" }
  none
}

// Returns each pair of files of which the second has the first one's first slice or gap.
fn copies_among(archives: [Archive]) -> List<(Int, Int)> {
  var pairs = List<(Int, Int)>()
  for one, archive in archives {
    first = archive.entries.first() else continue
    for another, other in archives {
      if one != another and other.entries.any(entry => {
        (entry.interface, entry.start, entry.end) == (first.interface, first.start, first.end)
      }) {
        pairs.push((one, another))
      }
    }
  }

  pairs
}

test "several files give the report of one that has their records in the order that they start" (
  first: Archive,
  others: List<Archive>,
  from: Ms?,
  to: Ms?,
  only: Name?,
) {
  query = query_of(from, to, only)

  // While there's a copy, the refusal names such a pair, and the operator leaves one of them out.
  var kept = [first] + others
  while copies_among(kept) is [(one, _), ..] {
    message = refusal(save_all(kept), query) else panic("a copy was counted")
    named =
      message.split_in(ascii_set(" \",")).filter_map(word => word.cut_text("part").1?.to_int())
    expect copies_among(kept).any(pair => Set.of(named) == Set.of([pair.0, pair.1]))
    _ = kept.remove(one)
  }

  var joined: Text = first_line
  for ms in 0..=6 {
    for archive in kept {
      if archive.entries.first()?.start == ms { joined.add(archive.records()) }
    }
  }

  Fs.files["joined"] = joined.bytes
  expect report_on(save_all(kept), query) == report_on(["joined"], query)
}

test "whichever of a history's slices and gaps a copy has, it's never counted beside it" (
  entries: List<(Entry, Bool)>,
  is_cut_short: Bool,
  from: Ms?,
  to: Ms?,
  only: Name?,
) {
  original = Archive { entries: entries.map(entry => entry.0), is_cut_short }
  copied = Archive { entries: entries.filter(entry => entry.1).map(entry => entry.0), is_cut_short }
  query = query_of(from, to, only)
  paths = save_all(each([original, copied], [copied, original]))
  expect (refusal(paths, query) is none) == copied.entries.is_empty()
}

// Returns true if a row of this table has the interface, and this moment between its two times.
fn is_listed(printed: Str, title: Str, interface: Str, ms: Ms) -> Bool {
  printed.contains("\n{title}\n") and rows_of(printed, title).any(row => {
    times = row[1..3].map(stamp => time.parse(stamp) else panic("{stamp} isn't a time")).sorted()
    row[0] == interface and times[0] <= at(ms) < times[1]
  })
}

test "each moment of a window is in a counted slice, a printed gap or a printed earlier slice" (
  archive: Archive,
  a: Ms,
  b: Ms,
  only: Name?,
) {
  (from, to) = (min(a, b), max(a, b))
  printed = report_on(save_all([archive]), query_of(from, to, only))
  for interface in Set.of(archive.entries.map(entry => entry.interface)) {
    if only is not none and only != interface { continue }
    counted = archive.entries.filter(entry => {
      entry.interface == interface and entry.flow is not none and from <= entry.start < to
    })

    for ms in from..to {
      expect counted.any(slice => slice.start <= ms < slice.end)
        or is_listed(printed, "Gaps on {interface.name}", interface.name, ms)
        or is_listed(printed, "Earlier slices, not counted", interface.name, ms)
    }
  }
}
