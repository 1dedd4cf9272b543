# Notes

## Open questions about the spec
- **Where does a gap begin?** A child holds traffic for a moment before it writes it, and a crash
  loses that too. So a gap begins at the last time up to which the child said it had written
  everything, and not when the crash was noticed. Whole lines that came after that still count, so
  the totals may hold a part of the traffic from a gap's first moments.
- **Is a packet that crosses two interfaces counted twice?** Yes, once for each. The spec asks for
  the exact sum of the shard lines, and those are two lines.
- **Should totals outlive the supervisor?** The spec only restarts children, so each run of the
  supervisor starts from nothing, and its report says what time it covers.

## Rules that must always hold
1. A flow is sampled in both directions or in neither, and on every interface or on none.
2. A flow's total is exactly the sum of its lines. Nothing is scaled up, or added to fill a gap.
3. No line is counted twice, even if a restarted child writes it again.
4. Any time in which an interface's traffic may have been missed is in a gap, which is reported with
   its interface, start and end.
5. A crashed child is restarted, but only after its gap has been recorded, and the other interfaces
   carry on meanwhile.
6. The sampling key never appears in a command line, a log or a report.
