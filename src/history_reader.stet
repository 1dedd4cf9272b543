// Reads a history's files for a report. It takes no lock, so it never holds up a run.
import io
import ./history
import ./history_end
import ./history_file
import ./history_parts { Beginnings, FileId, Part }
import ./sampling { Rate }
import ./summary { LineProblem, Query, Summary }

// A run cuts off what a failed save wrote, and a read that meets that has to start again. So does
// one that finds another file in the place of the one that it put in order.
const max_retries = 10

pub data BadLine { file: Text, number: Int, problem: LineProblem }

// A file without its unfinished end.
type SavedFile { path: Path, file: io.File, id: FileId, size: Size, starts_afresh: Bool }

pub fn summarize(paths: [Path], query: Query) -> (Rate, Summary) {
  require not paths.is_empty()

  for _ in 0..max_retries {
    return summarize_saved(paths, query) catch io.Error { reason: :busy, .. } { continue }
  }

  summarize_saved(paths, query)
}

// Each file is opened twice, because there may be more of them than can be open at once.
fn summarize_saved(paths: [Path], query: Query) -> (Rate, Summary) {
  // Even if a file was replaced meanwhile, none is counted that has another rate or key.
  claim before SavedFile.add_to(counted, _, _, _) {
    last history_parts.shared_sampling returned agreed
      and last SavedFile.part(counted) returned part
      and part.sampling == agreed
  }

  // Each file is searched for the beginnings of all that are read.
  claim before SavedFile.add_to(counted, _, holder, searched) {
    last SavedFile.part(counted) returned part
      and holder == part
      and last history_parts.reading_order(ordered) returned _
      and last Beginnings.new(known) returned made
      and known == ordered
      and identical(searched, made)
  }

  parts = survey(paths)
  sampling = history_parts.shared_sampling(parts)
  beginnings = Beginnings.new(parts)
  var summary = Summary.new(query)
  for at in history_parts.reading_order(parts) {
    SavedFile.reopen(parts[at]).add_to(edit summary, parts[at], beginnings)
  }

  summary.finish()
  (sampling.rate, summary)
}

// Reads how each file begins, and passes over any that a run would start afresh. Fails if that
// leaves none.
fn survey(paths: [Path]) -> List<Part> {
  var parts = List<Part>()
  for path in paths {
    saved = SavedFile.open(path)
    if not saved.starts_afresh { parts.push(saved.part()) }
  }

  if parts.is_empty() { fail SavedFile.open(paths[0]).bad_line(1) }
  parts
}

// Fails with `busy` if the file is no longer the one that was surveyed.
fn SavedFile.reopen(part: Part) -> SavedFile {
  saved = SavedFile.open(part.path)
  if saved.starts_afresh or not saved.part().is_like(part) { fail saved.file.error(:busy) }
  saved
}

fn SavedFile.open(path: Path) -> SavedFile {
  file = io.open(path)
  stat = file.stat()
  if stat.kind is not :file | :folder { fail file.error(:not_file) }

  // This comes first, or a first line that a run wrote in between would look malformed.
  starts_afresh = history_file.starts_afresh(file)
  size = history_end.saved_size(file)
  SavedFile {
    path,
    file,
    id: FileId { device: stat.device, inode: stat.inode },
    size,
    starts_afresh,
  }
}

fn SavedFile.part(self) -> Part {
  var reader = @file.reader(max_bytes: @size)
  first_line = history_file.next_line(edit reader) else fail @bad_line(1)
  sampling = history.parse_first_line(first_line) else fail @bad_line(1)
  part = Part { path: @path, file: @file.name, id: @id, sampling, first: none }
  if reader.fill(1) == 0 { return part }

  second_line = history_file.next_line(edit reader) else fail @bad_line(2)
  line = history.parse_line(second_line) else fail @bad_line(2)
  Part { ..part, first: line.interface_span() else fail @bad_line(2) }
}

fn SavedFile.add_to(self, edit summary: Summary, part: Part, beginnings: Beginnings) {
  // No slice or gap is taken until it's known not to be the first of another file.
  claim before Summary.add(_, line) {
    if line is :slice(taken) | :gap(taken, _) {
      last Beginnings.refuse_copy(searched, holder, record) returned _
        and identical(searched, beginnings)
        and holder == part
        and record == taken
    }
  }

  var reader = @file.reader(max_bytes: @size), number = 2
  _ = history_file.next_line(edit reader)  // `part` has checked the first line.
  {
    while reader.fill(1) > 0 {
      text = history_file.next_line(edit reader) else fail LineProblem.malformed
      line = history.parse_line(text) else fail LineProblem.malformed
      if line.interface_span() is some(record) { beginnings.refuse_copy(part, record) }
      summary.add(line)
      number += 1
    }

    if reader.position() < @size { fail @file.error(:busy) }
    summary.end_file()
  } catch LineProblem(problem) {
    fail @bad_line(number, problem)
  }
}

fn SavedFile.bad_line(self, number: Int, problem: LineProblem = :malformed) -> BadLine {
  BadLine { file: @file.name, number, problem }
}
