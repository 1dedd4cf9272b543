import ./samples { span }
import ./sampling { Rate }

fn starting_at(times: [Int?]) -> List<Part> {
  var parts = List<Part>()
  for inode, ms in times {
    id = FileId { device: 1, inode }
    first = ms.map(time => InterfaceSpan { interface: "eth0", span: span(time, 99) })
    parts.push(Part { ..sampled("history", 4, "k"), id, first })
  }

  parts
}

fn sampled(file: Str, rate: Rate, key_word: Str) -> Part {
  Part {
    path: "./{file}",
    file,
    id: FileId { device: 1, inode: 1 },
    sampling: Sampling { rate, key_word },
    first: none,
  }
}

fn refusal(parts: [Part]) -> Text {
  _ = shared_sampling(parts) catch mismatch { return "{mismatch}" }
  panic("the parts were accepted")
}

test "parts are read in the order that they start, with ties in the order named" {
  expect reading_order(starting_at([30, 10, 20, 10, -5])) == [4, 1, 3, 2, 0]
}

test "a part with no slice or gap isn't read" {
  expect reading_order(starting_at([none, 20, none, 10])) == [3, 1]
  expect reading_order(starting_at([none])).is_empty()
}

test "a file that's named twice is read once, in the place of its first name" {
  parts = starting_at([10, 10])
  other_name = Part { ..parts[0], file: "link" }
  other_disk = Part { ..parts[0], id: FileId { ..parts[0].id, device: 2 } }
  expect reading_order(parts + [other_name, other_disk]) == [0, 1, 3]
}

test "parts that agree have their rate and key" {
  expect shared_sampling([sampled("a", 4, "k"), sampled("b", 4, "k")])
    == Sampling { rate: 4, key_word: "k" }
}

test "the part that differs from the rest is at fault, wherever it's named" {
  (odd, reason): (Part, Text) = each(
    (sampled("odd", 10, "k"), "the history odd has another rate, 10, than a"),
    (sampled("odd", 4, "other"), "the history odd has another key than a"),
  )

  var parts: List<Part> = [sampled("a", 4, "k"), sampled("b", 4, "k")]
  parts.insert(each(0..=2), odd)
  expect refusal(parts) == reason
}

test "of two equal groups, the one that's named later is at fault" {
  parts = [sampled("a", 4, "k"), sampled("b", 2, "k"), sampled("c", 2, "k"), sampled("d", 4, "k")]
  expect refusal(parts[..each(2, 4)]) == "the history b has another rate, 2, than a"
}
