# Reviews

## 2027-01-07, at 76d37c4
Two small bugs. Neither loses data or gives a wrong total.

### What was tried
- `report` against a separate model, on 4,000 random sets of files. They had ties, overlaps, clocks
  set back, cut and zeroed ends, repeated names and interfaces called `end` or `slice`, with every
  option. All agreed.
- Fourteen real runs with crashes, with the history moved aside between them and 971 reports made
  meanwhile. The totals and gaps matched the runs' own, and 21 adjoining windows added up.
- Forty kills with a restart at once, four runs racing for one history, signals, a hung child, a
  paused supervisor, closed standard streams and a limit on the file's size.
- Links, pipes, folders, odd file names and times, and a file that's cut, moved or replaced under a
  report or a run.
- 40,000 files (0.7 s, or 7 s to refuse one with another key), and 40 s of two interfaces at a million
  packets a second, whose 747 MB history gave the run's own totals.
- Not tried: a real power cut, or a real jump of the clock.

### Bugs
**1. A refusal blames a good file if the odd one is named twice.** With `FLOWSUP_KEY` set:

    mkdir archive
    tmp/main run eth0 --for 300ms --history archive/a.txt
    tmp/main run eth0 --for 300ms --history archive/b.txt
    tmp/main run eth0 --for 300ms --history history.txt --rate 10
    ln -s history.txt current.txt
    tmp/main report history.txt current.txt archive/*

It should blame history.txt, as it does without current.txt. The ticket asks for the file at fault,
and NOTES.md says that "the rest" are the largest group of files, and that a file counts once under
any number of names. It exited with 2, and said `the history archive/a.txt has another rate, 4, than
history.txt`. Giving the same name twice does that too.

**2. A run doesn't notice a change to its history that keeps the size.** With `FLOWSUP_KEY` set:

    tmp/main run eth0 --for 2s --save-every 300ms --history h.txt &
    sleep 1; printf X | dd of=h.txt bs=1 seek=30 conv=notrunc

The later saves should fail, and the run exit with 1, since NOTES.md says that each save fails while
the file is "changed by another program". The run went on adding to the file and exited with 0, and
`report h.txt` then refused line 2. The owner may prefer to narrow that rule.

### For the owner to decide
Each of these was seen, and is allowed by README.md or NOTES.md, but could hurt an operator.

1. **A copy of a history doubles its totals.** After `cp history.txt archive/`,
   `report archive/* history.txt` gave 882 packets for 441, and exited with 0. The only sign is a
   `not recorded` gap that runs backward. Should files that overlap on an interface be refused?
2. **A window inside a long slice looks quiet.** A slice counts where it starts, and grows while saves
   fail. After 5 s of failed saves, a 2 s window in that time showed no flows and no gaps, though
   2,000 packets had passed. A night with a full disk would look the same. Should the report say that
   an earlier slice reaches into the window?
3. **Time that was recorded can be listed as `not recorded`.** If one file has days 1 and 3, and
   another has day 2, a report on the three days has the right totals. But it lists both day 2 and
   day 3 as gaps, and a backward one as well.
4. **A report on a live history doesn't show that an interface is down.** The run's own report had a
   gap that was "still down", while `report` without `--to` just had an earlier `until`.
5. **A slip on the command line can ruin a history.** `run --report h.txt` replaced the history h.txt,
   even while another run had it locked. `run --history h.txt >> h.txt` added the final report to it,
   after which `report` and the next run refused it. Both exited with 0.
6. **One empty file refuses the whole report,** with `line 1 of the history is malformed`. The ticket
   says that a file with no slice or gap adds nothing, and `run` takes an empty file for a new history.
7. **A file that's damaged at its end loses its last slice without a word.** With its last `end`
   changed to `enD`, or cut short as by a failed copy, the report exits with 0. That time only shows
   as a gap if a later file or `--to` follows it.

## 2027-01-07, second review, at ec6f790
One small bug, which loses no data and gives no wrong total. The code is the same as in the review
above, so its two bugs are still open. This one looked where that didn't.

### What was tried
- Jumps of the clock under real processes, by a tracer that shifted the time that they read. There
  were 90 runs with three jumps each, of a second to a year either way, about half with crashes. The
  history had each run's totals and gaps, no skipped time was in a slice, and windows added up.
- About 400 real runs in which one or a few system calls were made to fail: writes, syncs, cuts,
  renames, locks, reads and starts of children. Each that exited with 0 had saved everything, and
  none lost what was there before. Of 1,000 reports with such faults, none printed a wrong answer.
- `report` on 20,000 histories, most of them damaged, against the build from before it took several
  files. Both printed the same, and neither panicked. A run was then started on 2,500 of them, and
  either carried the file on or left it as it was.
- 2,000 interfaces, 200 busy ones, a save every microsecond, and 100 s on the most flows with both
  files. None had a gap.
- Odd interface names, file names and keys, and a 1 GB file that isn't a history. A program that's
  replaced during a run, and a working folder that's renamed or removed.
- A terminal that hangs up or is stopped by Ctrl-S, nohup, repeated Ctrl-C, SIGTERM to every process,
  a pause of 150 s, and very few open files.
- Not tried: a real power cut, a change to the box's own clock, or a user other than root.

### Bugs
**1. While saves fail, memory grows with every crash.** With `FLOWSUP_KEY` set:

    tmp/main run eth0 --for 130s --history h.txt --flows 20000 --packets 100000 --rate 1 \
      --crash-every 1s &
    sleep 1; mv h.txt away.txt
    for i in 1 2 3 4; do sleep 30; grep VmRSS /proc/$!/status; done
    mv away.txt h.txt

Memory should stay level, since NOTES.md says that "while saves fail, slices grow longer and not more
numerous, so memory doesn't grow with the wait". It was 81, 144, 202 and 267 MB, or about 2 MB more
for each crash. It stayed under 30 MB without the move, and at about 10 MB without the crashes. Once
the file was back, everything was saved and the totals were right. It would take a child that keeps
crashing for hours on a full disk to run out of memory. NOTES.md also says that a gap ends a slice, so
the owner may prefer to narrow the rule.

### For the owner to decide
Each of these was seen, and README.md or NOTES.md allows it or leaves it open.

1. **An interface that never came up can be missing from a history altogether.** Under
   `ulimit -n 18`, `run a b c --history h.txt` couldn't start c's child, and was killed after 3 s.
   `report` with `--from` and `--to` around the run had no row and no gap for c, and exited with 0.
   `--interface c` was refused. Only the log had that gap. Should an open gap be saved sooner?
2. **Any amount of zeros at the end of a file counts as an unfinished save.** With all but the first
   2 MB of a 107 MB history zeroed, as by a failed copy, `report` showed 3 of its 130 seconds and
   exited with 0. The next run cut the file to 2 MB without a word. No power cut loses that much, and
   NOTES.md calls zeros before the last MiB malformed, but it also says that a last slice with no `end`
   is unfinished whatever follows. Should so long an end be refused?
3. **A run adds to a history that can't be reported on.** After `cat a.txt b.txt > h.txt`, a run with
   `--history h.txt` exited with 0, and `report h.txt` refused the second file's first line. An
   operator would only learn of it at the first report.
4. **A repeated option keeps its last value without a word.** `--interface a --interface b` reported
   on b alone, with exit 0, so its totals aren't those of both. Should that be refused?
