# Notes

## Open questions about the spec
- **Does rule 12 cover a history that another program moves onto the report file during a save?** It's
  taken not to. A save checks the file and then renames over it, and a `mv` between the two isn't seen.
  One that comes between saves is kept, as is a history that another run starts there at any moment.

## Rules that must always hold
1. A flow is sampled in both directions or in neither, and on every interface or on none.
2. A flow's total is exactly the sum of its lines. Nothing is scaled up, or added to fill a gap.
3. No line is counted twice, even if a restarted child writes it again.
4. Once capture has begun on an interface, any time in which its traffic may have been missed is in
   a gap, which is reported with its interface, start and end.
5. A crashed child is restarted, but only after its gap has been recorded, and the other interfaces
   carry on meanwhile. A gap is recorded once the next report would show it, logged or not.
6. The sampling key never appears in a command line, a log, a report or a history.
7. Time that the clock skipped in a jump is never reported as captured.
8. A stuck log never stops capture, or hides a gap from the report.
9. Adjoining windows add up exactly to the whole history, across its files too, and that to the final
   totals of its runs, if each saved to the end.
10. However a run or a save is cut short, nothing is counted twice. Time that none of a history's
    files has is never reported as captured.
11. A run never changes what was saved in a history, apart from dropping an end that looks unfinished.
12. A run never replaces a history with its report.
13. A copy of a history, whole or in part, is never counted beside its original.
14. For each interface reported on, every moment between a given `--from` and `--to` is in a counted
    slice, a listed gap or a listed earlier slice.

## Other rules
- A flow is a protocol and two endpoints. Only the endpoints are hashed, so TCP and UDP between the
  same two are separate flows that are sampled alike.
- A packet on two interfaces counts for each.
- A run starts from nothing, and replaces its report file as it starts.
- A gap begins at the last confirmed time, and not when a crash was noticed. Whole lines that came
  after that still count, so the totals may hold a part of the traffic from a gap's first moments.
- The wait for the first child isn't a gap. But if that child fails before it's ready, a gap starts
  with the run.
- A line that a crash or an exit cut short isn't counted.
- A line ends with a bare newline, and may have 512 bytes with it. A longer one is malformed as soon
  as it's too long, even if it never ends.
- A child is killed and treated as crashed if it writes a malformed line, skips a line number or is
  silent for 10 s. So is one that exits, even with 0, before it's asked to.
- If the supervisor is held up, as by Ctrl-Z or a slow save, that counts as at most 1 s of a child's
  silence. So a hung child takes longer to notice, though its gap starts at the same time.
- A hold-up may cost a healthy child, always with a gap. The 5 s for a last batch run on during one,
  and a child may need over 10 s to catch up after one.
- A slow save may delay restarts and a stop, whether by `--for` or by a signal.
- A restart waits 100 ms, and twice as long after each further failure, up to 5 s. The wait goes back
  to 100 ms once a child completes a batch. The supervisor never gives up.
- Restarts that fail before the child is ready make one gap, which keeps its first cause.
- At the end of a run, each child has 5 s to write its last batch. One that's late, as under more
  traffic than the box can handle, is killed and leaves a gap.
- If it exits with 0, but anything follows its last `until` line (or `ready`, if it wrote none), there's
  a gap from that time to the end of the run, with the cause `left its last batch unfinished`. Whole
  lines still count. A line that was refused has opened that gap already, with its own cause.
- An empty `FLOWSUP_KEY` counts as none, so the run draws its own key, or with `--history` is refused.
- Times are the box's clock, in UTC.
- An interface that's in a gap when the clock jumps just keeps that gap and its cause.
- A jump is the net change between a child's two looks at the clock, which are 200 ms apart unless
  it's held up. So corrections may add up to one, and changes that cancel out there aren't seen.
- Smaller corrections than 1 s aren't jumps, however many there are, and nor is a pause of the
  supervisor or a child. The simulated traffic follows corrections, and a jump adds and loses none.
- An interface's name is one word, and can't be given twice.
- A report file that can't be written at the start is refused. If a later save fails, that's logged,
  and capture and restarts go on.
- Each save of the report looks at the file first, and fails if it's a history or can't be read. A
  file that's empty or cut short in a history's first line counts as a history while it's locked.
- A log that keeps up gets every line, in order, also in a file that's shared with the report. Lines
  that are still waiting 0.3 s after the run ends may come after the report, but never inside it.
- A stuck log delays the exit by at most a second, and doesn't change the exit code.
- The report is never dropped, so if standard output is stuck too, as with `2>&1`, the exit waits.
- If standard error is closed or its disk is full, lines are lost and aren't counted.
- Flows are listed by bytes, largest first, and ties in the order that they were first seen.

## Other rules of a history
- A save adds a slice for each interface that has confirmed anything since the last, and a gap ends a
  slice early. After a small correction of the clock, a slice may end before it starts.
- Lines that were counted in a gap always get a slice of their own, with no length.
- An interface isn't down while it waits for its first child or that child's first batch. So if the
  child hangs then, the interface may have no row until it's given up on, 10 s later.
- A gap that's open at the end of a run ends at the time of the final report, and its cause doesn't
  say "still down".
- While saves fail, slices grow longer, and only a gap begins another. So memory grows with each gap,
  and not otherwise with the wait.
- A last slice with no `end` is unfinished, whatever follows its first line. So is a last line with no
  newline, however long it is.
- A power cut can lose the middle of a save and keep its end, so a run syncs at least once a MiB. Zeros
  at the end of a 512-byte sector in a file's last MiB count as an unfinished save, with the slice or
  line that they're in and all after it. Other zeros make a line malformed, unless they're in an
  unfinished last slice or line.
- A run doesn't follow a history that's moved. While FILE is moved or replaced, or another program has
  changed its size, each save fails. A change that keeps the size isn't noticed.
- A run only checks a history's first line and its end. It's refused if what it would keep doesn't end
  with a whole slice or gap. An unfinished first line is dropped like any other.
- A history that was already started is only refused as unwritable if it can't be opened and locked. If
  its disk is full, the run goes on, and its saves fail.
- If the history or the report file is a link to a missing file, a refused run may leave that file
  there, empty.
- `report` checks every line, whatever the window or the interface. A line over 1 MiB is malformed,
  and so is one that takes a figure or a total to 2^127.
- `report` needs regular files, so it refuses a pipe. If there's no interface yet, that table says
  `none`. If it can't print, it exits with 1.
- A refusal names a file on standard error, even if it's the only one.
- If rates or keys differ, "the rest" are the largest group of names whose files agree, or of equal
  groups the one that's named first. The refusal names the first file outside that group, and the first
  in it. A file with no slice or gap has to agree too, unless its first line is unfinished.
- A copy is told by an interface, a start and an end alone. A slice's lines and a gap's cause make no
  difference, and a slice matches a gap. A copy that's also malformed is refused for the fault that's
  read first.
- If a file is cut or replaced under `report`, it starts again, up to ten times, and then refuses. A
  file that had no slice or gap as the report began adds nothing, even if a run has saved one since.
- `report` may show whole slices from a save that hasn't finished. If a power cut or a failing disk
  then loses them, their time shows as `not recorded`.
- `--from` and `--to` count to the microsecond, and are printed to the millisecond.
