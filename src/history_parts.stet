// Decides how several files make one history: whether they belong together, and in what order.
import ./history { Sampling }

// This is the same under each of a file's names.
pub data FileId { device: Int, inode: Int }

// One file of a history. `start` is that of its first slice or gap, if it has one.
pub data Part { file: Text, id: FileId, sampling: Sampling, start: Moment? }

// `usual` stands for the rest of the files.
pub data Mismatch { odd: Part, usual: Part }

pub Mismatch is Shown {
  fn text(self) -> LogLine {
    if @odd.sampling.rate != @usual.sampling.rate {
      "the history {@odd.file} has another rate, {@odd.sampling.rate}, than {@usual.file}"
    } else {
      "the history {@odd.file} has another key than {@usual.file}"
    }
  }
}

// Fails unless all of the parts sampled the same flows. The majority isn't the one at fault.
pub fn shared_sampling(parts: [Part]) -> Sampling {
  require not parts.is_empty()

  first = parts[0].sampling
  if parts.all(part => part.sampling == first) { return first }

  usual = parts.max_by(part => parts.count(other => other.sampling == part.sampling))
    else panic("there's a part")
  odd = parts.first_where(part => part.sampling != usual.sampling) else panic("two parts differ")
  fail Mismatch { odd, usual }
}

// Returns the positions of the parts that have a slice or a gap, earliest first. A file that's
// named again is left out, or its traffic would be counted twice.
pub fn reading_order(parts: [Part]) -> List<Int> {
  var starts = List<(Moment, Int)>(), seen = Set<FileId>()
  for at, part in parts {
    if part.start is some(start) and not seen.has(part.id) { starts.push((start, at)) }
    seen.add(part.id)
  }

  starts.sorted().map(((_, at)) => at)
}
