// A time in which an interface's traffic may have been missed, and why.
import ./span { Span }

pub type Cause =
  | exited(code: Int)
  | killed(signal: Int)
  | not_started(reason: Text)
  | went_silent
  | bad_line
  | missing_lines
  | did_not_stop
  | unfinished_batch
  | clock_jumped

// It's reported even if it ends before it starts.
pub data Gap { span: Span, cause: Cause }

// A gap as a report lists it, with its cause in words.
pub data ListedGap { span: Span, cause: Text }

pub fn Gap.listed(self) -> ListedGap { ListedGap { span: @span, cause: @cause.describe() } }

pub fn Cause.describe(self) -> Text {
  match self {
    :exited(code) => "exited with code {code}"
    :killed(signal) => "killed by signal {signal}"
    :not_started(reason) => "couldn't start: {reason}"
    :went_silent => "went silent"
    :bad_line => "wrote a bad line"
    :missing_lines => "skipped a line number"
    :did_not_stop => "didn't stop in time"
    :unfinished_batch => "left its last batch unfinished"
    :clock_jumped => "the clock jumped"
  }
}
