// Decides how several files make one history: whether they belong together, and in what order.
import ./history { InterfaceSpan, Sampling }

// This is the same under each of a file's names.
pub data FileId { device: Int, inode: Int }

// One file of a history, and its first slice or gap, if it has one. `file` names it in a message.
pub data Part { path: Path, file: Text, id: FileId, sampling: Sampling, first: InterfaceSpan? }

// Compares all but the paths, which have no `==`.
pub fn Part.is_like(self, other: Part) -> Bool {
  @file == other.file and @id == other.id and @sampling == other.sampling and @first == other.first
}

fn Part.start(self) -> Moment? { @first.map(record => record.span.start) }

// `usual` stands for the rest of the files.
pub data Mismatch { odd: Part, usual: Part }

pub Mismatch is Shown {
  fn text(self) -> LogLine {
    if @odd.sampling.rate != @usual.sampling.rate {
      "the history {@odd.file} has another rate, {@odd.sampling.rate}, than {@usual.file}"
    } else {
      "the history {@odd.file} has another key than {@usual.file}"
    }
  }
}

// Fails unless all of the parts sampled the same flows. The majority isn't the one at fault.
pub fn shared_sampling(parts: [Part]) -> Sampling {
  require not parts.is_empty()

  claim fails == any part in parts { part.sampling != parts[0].sampling }
  claim if succeeds {
    every part in parts { part.sampling == result }
  }

  first = parts[0].sampling
  if parts.all(part => part.sampling == first) { return first }

  usual = parts.max_by(part => parts.count(other => other.sampling == part.sampling))
    else panic("there's a part")
  odd = parts.first_where(part => part.sampling != usual.sampling) else panic("two parts differ")
  fail Mismatch { odd, usual }
}

// `holder` has the first slice or gap of `file`. Either may be the original.
pub data Copied { file: Text, holder: Text }

pub Copied is Shown {
  fn text(self) -> LogLine {
    "the first slice or gap of {@file} is also in {@holder}, so a copy would be counted twice"
  }
}

// The parts, by their first slice or gap. That's enough to find a copy, and takes no more memory
// for large files.
pub type Beginnings { by_first: Map<InterfaceSpan?, List<Part>>, parts: ProofOnly<List<Part>> }
  claim every record: InterfaceSpan {
    (@by_first.get(record) else []) == @parts.filter(part => part.first == record)
  }

pub fn Beginnings.new(parts: [Part]) -> Beginnings {
  claim result.parts == parts

  Beginnings { by_first: parts.group_by(part => part.first), parts: proof_only(parts) }
}

// Call this for each slice and gap that `holder` has.
pub fn Beginnings.refuse_copy(self, holder: Part, record: InterfaceSpan) {
  claim fails == any part in @parts { part.first == record and part.id != holder.id }

  alike = @by_first.get(record) else return
  other = alike.first_where(part => part.id != holder.id) else return
  fail Copied { file: other.file, holder: holder.file }
}

// Returns the positions of the parts that have a slice or a gap, earliest first. A file that's
// named again is left out, or its traffic would be counted twice.
pub fn reading_order(parts: [Part]) -> List<Int> {
  // It has just the parts that have a start, each under its first name.
  claim every at in result { 0 <= at < parts.size }
  claim every at in 0..parts.size {
    result.has(at) == (parts[at].start() is not none and is_first_name(parts, at))
  }

  claim every i in 0..result.size, j in i + 1..result.size {
    comes_before(parts, result[i], result[j])
  }

  // No file is counted twice.
  claim every i in 0..result.size, j in i + 1..result.size {
    parts[result[i]].id != parts[result[j]].id
  }

  var starts = List<(Moment, Int)>(), seen = Set<FileId>()
  for at, part in parts {
    invariant every id: FileId {
      seen.has(id) == any done in 0..at { parts[done].id == id }
    }

    invariant every (start, done) in starts {
      0 <= done < at and parts[done].start() == start and is_first_name(parts, done)
    }

    invariant every done in 0..at {
      if parts[done].start() is some(start) and is_first_name(parts, done) {
        starts.has((start, done))
      }
    }

    invariant every i in 0..starts.size, j in i + 1..starts.size { starts[i].1 < starts[j].1 }

    if part.start() is some(start) and not seen.has(part.id) { starts.push((start, at)) }
    seen.add(part.id)
  }

  starts.sorted().map(((_, at)) => at)
}

spec fn is_first_name(parts: [Part], at: Int) -> Bool {
  every other in 0..at { parts[other].id != parts[at].id }
}

spec fn comes_before(parts: [Part], a: Int, b: Int) -> Bool {
  parts[a].start() is some(first)
    and parts[b].start() is some(second)
    and (first < second or (first == second and a < b))
}
