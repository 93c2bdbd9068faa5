# Notes

## Open questions
None.

## Rules that must always hold
1. The layers sum to exactly the bytes still allocated, and each byte lies in the layer of its birth.
2. An address that's reused after its release starts a new life, with its own age, size and place.
3. Memory taken once at startup is never ranked as a continuing leak.
4. A release that matches no allocation, unless it's of null, is reported separately, and takes nothing from any layer.
5. A place is called a leak only if it left a residue from every period, and leaks are listed first.
6. Marking a baseline loses nothing: the same bytes are still allocated, and the whole run can still be seen.
7. Each line of the log counts once, however its bytes arrive, within the limits that README.md gives, and one that can't be read is reported.
8. A place that keeps memory at regular times, and is still doing so, is never shown as settled or healthy once it has done so three times and the third is old enough to judge, unless rule 17 applies. README.md gives the limits of "regular".
9. A place that holds memory and has never released any is never healthy, and the screen never says that it gives its memory back.
10. After `@@start`, nothing of the run before is on the chart, at whatever byte that run's log was cut off.
11. A single wrong time never moves the clock by over a week, with two exceptions: one that comes straight after the early line of a real leap, and a run's first time that's far too low, once two right ones have followed it. An early line's bytes still count exactly.
12. Null never holds bytes, and is never an unmatched release.
13. With `--stacks`, the top rows sum to exactly the bytes still allocated, and a row's callers sum to exactly that row, layer by layer.
14. A row is judged as one place would be, so every rule about places holds at every depth. Its verdict, reason, figures, peak, chart and rank are just what they would be if the log had given its stacks one plain name.
15. Memory that was taken in an older log keeps its own age and place.
16. A place whose level has risen steadily through the latest quarter of the time shown, to well above its usual level, is growing, unless it's a leak or warming. README.md gives the limits.
17. A place that gives back old memory as fast as it keeps new, so that its total stays level, is never a leak, growing or warming. A steady leak beside a table or beneath traffic is still a leak. README.md says how level is level.

## Other rules
- The log is plain text, with a line for each allocation or release, in the format that README.md gives.
- Startup is the log's first 30 seconds, unless `--startup` says otherwise. A startup that overruns by up to its own length isn't called a leak either, but a longer one can be, as README.md says.
- A cache before its first expiries, and a pool that fills at an even pace, may be called leaks until the log shows otherwise.
- Time is the log's own. If no lines come, the chart stands still.
- Lines count in the order of the logs as they were given, and then of each file. A `TIME start` line is its run's first event, so the line after it can be early. Blank lines, comments and bad lines aren't events, so they don't part an early line from the event after it.
- A line counts once its newline is written. A bad line is skipped and reported, and so is one whose size and all that's held come to over an exbibyte. Neither moves the clock.
- Bad lines are counted over all the logs, and all else that's reported is forgotten at a new run. Blanks before `@@start` aren't a bad line.
- An allocation at an address that's still in use ends the old block, and is reported as a missed release. It teaches no lifetime, and doesn't count as its place having released anything.
- A line for null needs its place like any other, and a failed allocation needs its size, which may be over an exbibyte.
- Places are told apart by their bytes. So one with the byte E9 and one that's really named with `\xE9` have a row each, though they look alike.
- Memory belongs to the place that allocated it. A release's place only matters if it's unmatched.
- With `--stacks`, a line with no frame is bad even if it's for null, or is a release that would have matched.
- An unmatched release is listed under the innermost frame that `--skip` leaves. Stacks that differ only in dropped frames are one stack.
- A frame that's really named `(no caller)` has a row of its own.
- Whether a row has callers goes by the whole run. So since a baseline, a row can open to just `(no caller)`.
- Right and Left each end the chart of one row alone, and so does a new run that closes a row. If the row that Left comes back to isn't in the table, as can happen since a baseline, the top one is selected.
- A title that's too long loses its earliest steps first, then its end, and last the middle of its latest step. Without `--stacks`, a long name loses its end.
- Every log is opened at the start, so one that's renamed or removed before its turn is still read. One that's emptied before its turn has lost its lines.
- While all the logs are empty, the header names the last, and the first line may come to any of them.
- An older log that's being followed can be emptied or replaced, as the last can. A new file of its name isn't seen if a later log had something in it before the catching up was over.
- Half a line at the end of a log that has been left, or of a file that's been rotated, is a bad line of that file. It isn't joined to the next.
- With several logs, a name that's too long for the header loses its middle. With one, it loses its end.
- A bad line's log is named as it was given, even if that file has been rotated since.
- Each log has to be a regular file. If the followed one is emptied or replaced, the new contents continue the same run, unless they begin a new one. Half a line at the end of a log that's emptied is reported once the log has something else in it, since a copy could still finish it. Zero bytes before a line are passed over, since emptying a log can leave them. Only the file that has the log's name is ever opened, so one that comes and goes while an older one is still being read is missed.
- While the reading is behind, the table may lag. It's ranked at once for a new run, a baseline, a change of span or path, a failed read, and on catching up.
- If a read fails, the header says so, and it's tried again. Later logs wait for it.
- A span (the whole run, or the time since the baseline) is cut into at most 128 slices. They begin as one second, and double as it grows. A column of the chart shows the end of a slice, and anything higher within it as a shaded peak.
- If bedrock fills over half of the chart, only its top is drawn, and the upper mark on the axis counts from the lower one.
- A place's residue is its memory that's past the overdue age: the age at which four fifths of the bytes that ever reached it are still held. The time that's old enough is cut into eight periods.
- What a place took all at once doesn't set its overdue age. That age is also worked out with the bedrock left out, and no slice counting for more than the third fullest, and this prevails where the two are far apart. It takes three slices with memory that outlived them.
- Since a baseline, the overdue age is the whole run's, or longer if what was born since the baseline has lived longer. So an old leak doesn't make its fixed place seem to gain.
- No place's residue is judged until that time has eight slices, reaches to three times the startup, and reaches to the overdue age.
- A place that left a residue from every period, and isn't level, is warming, and not a leak, if each quarter left less than the one before, and the last left at most three quarters of the second. So is one that skipped some periods, unless its level rose in all of them.
- A place that holds memory in at most three layers is growing, like a reallocated array, if it's a quarter higher each time that the span has tripled, and never falls to under half of those levels. So traffic that's gone each night isn't.
- If a place's occasions make several rhythms, the one that lasts longest gives its growth and its reason. What it keeps each time is the median of that rhythm's three occasions.
- A place that isn't gaining is settled if its residue is over a tenth of what it holds above the bedrock.
- A place that would be healthy, but holds memory and has never released any, is settled. A release before the baseline counts, and one of 0 bytes doesn't.
- The order is leak, growing, warming, burst, settled, learning, healthy, bedrock. Ties go by the growth that's shown, and then by peak. It's that of the latest two periods' residue, unless the place is growing and has a rhythm or a rising level. A rising level prevails if it's over twice as fast in every period, or if the residue is a one-off. The pace of a climb through the latest quarter prevails over any of those that's off by more than a third of it, and over a level whose slowest period rose at under half its average.
- A baseline is marked at the last line read, and replaces any earlier one. Later lines with that same time are bedrock too. Learned lifetimes and unmatched releases are kept.
- It exits with 0 after q, 130 after Ctrl-C, 1 if it can't use a log or the terminal, and 2 for a wrong option.
