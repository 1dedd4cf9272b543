# Notes

## Rules that must always hold
1. A flow is sampled in both directions or in neither, and on every interface or on none.
2. A flow's total is exactly the sum of its lines. Nothing is scaled up, or added to fill a gap.
3. Nothing is counted twice, even if a restarted child writes a line again, or a run or a save is cut
   short. A copy of a history, whole or in part, is never counted beside its original.
4. Once capture has begun on an interface, any time in which its traffic may have been missed is in
   a gap, which is reported with its interface, start and end. Time that the clock skipped in a jump,
   or that none of a history's files has, is never reported as captured.
5. A crashed child is restarted, but only after its gap has been recorded, and the other interfaces
   carry on meanwhile. A gap is recorded once the next report would show it, logged or not.
6. The sampling key never appears in a command line, a log, a report or a history.
7. A stuck log never stops capture, or hides a gap from the report.
8. Adjoining windows add up exactly to the whole history, across its files too, and that to the final
   totals of its runs, if each saved to the end.
9. A run never replaces a history with its report, or changes what was saved in one, apart from
   dropping an end that looks unfinished.
10. For each interface reported on, every moment between a given `--from` and `--to` is in a counted
    slice, a listed gap or a listed earlier slice.

## Other rules
### Flows and children
- Only a flow's endpoints are hashed, so TCP and UDP between the same two are separate flows that are
  sampled alike. A packet on two interfaces counts for each.
- Flows with the same bytes are listed in the order that they were first seen.
- An interface's name is one word, and can't be given twice.
- An empty `FLOWSUP_KEY` counts as none.
- A child's line ends with a bare newline, and may have 512 bytes with it. A longer one is malformed as
  soon as it's too long, even if it never ends. One that a crash or an exit cut short isn't counted.
- A child is killed and treated as crashed if it writes a malformed line, skips a line number or is
  silent for 10 s. So is one that exits, even with 0, before it's asked to.
- A restart waits 100 ms, and twice as long after each further failure, up to 5 s. The wait goes back
  to 100 ms once a child completes a batch. The supervisor never gives up.
- At the end of a run, each child has 5 s to write its last batch. One that's late, as under more
  traffic than the box can handle, is killed and leaves a gap.
- A hold-up of the supervisor, as by Ctrl-Z or a slow save, may delay restarts and a stop. It counts as
  at most 1 s of a child's silence, so a hung child takes longer to notice, though its gap starts at
  the same time. It may still cost a healthy child, always with a gap, since the 5 s for a last batch
  run on during it, and a child may need over 10 s to catch up after it.

### Gaps and the clock
- A gap begins at the last confirmed time, and not when a crash was noticed. Whole lines that came
  after that still count, so the totals may hold a part of the traffic from a gap's first moments.
- The wait for the first child isn't a gap. But if that child fails before it's ready, a gap starts
  with the run.
- An open gap keeps its start and its first cause, even if a restart fails before its child is ready,
  or the clock jumps.
- If a child that was asked to stop exits with 0, but anything follows its last `until` line (or
  `ready`, if it wrote none), the gap to the end of the run has the cause
  `left its last batch unfinished`.
- A jump is a net change of 1 s or more between a child's two looks at the clock, which are 200 ms
  apart unless it's held up. So smaller corrections only make a jump if they add up to one there, and
  changes that cancel out aren't seen. A pause of the supervisor or a child is no jump. Its gap runs
  from the last confirmed time before it to the first after it.
- The simulated traffic follows corrections of the clock, and a jump adds and loses none.

### The log and the report file
- A log that keeps up gets every line, in order, also in a file that's shared with the report. Lines
  that are still waiting 0.3 s after the run ends may come after the report, but never inside it.
- While the log is stuck, up to 1 MB of lines wait for room. Any more are dropped whole, as are those
  still waiting at the exit, and once there's room, one line says how many. A terminal or a TCP socket
  may take just a part of a line, as may a pipe if the line is over 4 KB, so the log may end that way.
  A stuck log delays the exit by at most a second, and doesn't change the exit code. But the report is
  never dropped, so if standard output is stuck too, as with `2>&1`, the exit waits.
- If standard error is closed or its disk is full, lines are lost and aren't counted.
- Each save of the report looks at the file first, and fails if it can't be read or is a history. That's
  any file that begins with `flowsup history `, or one that a run would start afresh while it's locked.
  If the first save fails, the run is refused. A later failure is logged, and capture goes on.

### Saving a history
- A save adds a slice for each interface that has confirmed anything since the last, and a gap ends a
  slice early. After a small correction of the clock, a slice may end before it starts.
- Lines that were counted in a gap get a slice of their own, with no length, at the gap's start.
- A gap is saved once it or the run has ended. One that's open then ends at the time of the final
  report, and its cause doesn't say "still down".
- If a save finds an interface down with nothing saved for it in this run, it adds an empty slice with
  no length at the gap's start. So during the run, or after a kill, the interface has its row in a
  report, and its time down is listed up to `--to` as `not recorded`.
- A history's end is unfinished if it's a slice with no `end`, whatever follows that slice's first line,
  or a line with no newline, however long, even the first. A power cut can also lose the middle of a
  save, so a run syncs at least once a MiB, and zeros at the end of a 512-byte sector in the last MiB
  are unfinished too, with the slice or line that they're in and all after it. Any other zeros make a
  line malformed. A run is refused if what it would keep doesn't end with a whole slice or gap.
- While the file is moved or replaced, or another program has changed its size, each save fails.
- A history that was already started is only refused as unwritable if it can't be opened and locked. If
  its disk is full, the run goes on, and its saves fail.
- If the history or the report file is a link to a missing file, a refused run may leave that file
  there, empty.

### Reporting on a history
- `--from` and `--to` count to the microsecond, and are printed to the millisecond.
- A `not recorded` gap is listed even if it runs backward. Any gap is listed, whole, if its earlier time
  is before `--to` and its later time is after `--from`.
- An interface's `from` and `until` are the earliest and latest times in its counted slices and listed
  gaps, or `-` if it has none. If there's no interface yet, that table says `none`.
- Earlier slices are listed in the order of the files. `--interface` applies to them, and `--top` doesn't.
- Every line is checked, whatever the options. A line over 1 MiB is malformed, and one that takes a
  figure or a total to 2^127 is refused too. A line's number is given within its own file.
- Only regular files are read, so a pipe is refused.
- Files that start together are taken in the order named. Each one's unfinished end is ignored.
- If all of the files would be started afresh, the first is refused for its line 1.
- If rates or keys differ, the right ones are those of the largest group of names whose files agree, or
  of equal groups the one that's named first. The refusal names the first file outside that group, and
  the first in it. A file with no slice or gap has to agree too, unless it would be started afresh.
- A copy is found, whatever the options, if one file's first slice or gap is also anywhere in another,
  with the same interface, start and end. A slice's lines and a gap's cause make no difference, and a
  slice matches a gap. A copy that's also malformed is refused for the fault that's read first.
- If a file is cut or replaced under `report`, it starts again, up to ten times, and then refuses. A
  file that had no slice or gap as the report began adds nothing, even if a run has saved one since.
- `report` may show whole slices from a save that hasn't finished. If a power cut or a failing disk
  then loses them, their time shows as `not recorded`.
