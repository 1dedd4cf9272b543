// Reads a history for a report. It takes no lock, so it never holds up a run.
import io
import ./history
import ./history_end
import ./sampling { Rate }
import ./summary { LineProblem, Query, Summary }

// A run cuts off what a failed save wrote, and a read that meets that has to start again.
const max_retries = 10

pub data BadLine { file: Text, number: Int, problem: LineProblem }

pub fn summarize(path: Path, query: Query) -> (Rate, Summary) {
  file = io.open(path)
  if file.stat().kind is not :file | :folder { fail file.error(:not_file) }
  for _ in 0..max_retries {
    return summarize_saved(file, query) catch io.Error { reason: :busy, .. } { continue }
  }

  summarize_saved(file, query)
}

fn summarize_saved(file: io.File, query: Query) -> (Rate, Summary) {
  size = history_end.saved_size(file)
  var reader = file.reader(max_bytes: size), summary = Summary.new(query), number = 1
  {
    first_line = history_end.next_line(edit reader) else fail LineProblem.malformed
    sampling = history.parse_first_line(first_line) else fail LineProblem.malformed
    number += 1
    while reader.fill(1) > 0 {
      line = history_end.next_line(edit reader) else fail LineProblem.malformed
      summary.add(history.parse_line(line) else fail LineProblem.malformed)
      number += 1
    }

    if reader.position() < size { fail file.error(:busy) }
    summary.finish()
    (sampling.rate, summary)
  } catch LineProblem(problem) {
    fail BadLine { file: file.name, number, problem }
  }
}
