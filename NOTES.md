# Notes
README.md explains the words that are used here.

## Open questions
None.

## Rules that must always hold
1. The layers sum to exactly the bytes still allocated, and each byte lies in the layer of its birth. With `--stacks`, the top rows sum to those bytes too, and a row's callers sum to exactly that row, layer by layer.
2. An address that's reused after its release starts a new life, with its own age, size and place.
3. A release that matches no allocation is reported separately, and takes nothing from any layer. Null never holds bytes, and is never an unmatched release.
4. A place's verdict is true to what it keeps, within the limits that README.md gives.
   - Memory taken once at startup is never ranked as a continuing leak. A leak has left a residue from every period, and leaks are listed first.
   - A place that gives back old memory as fast as it keeps new, so that its total is flat, is never shown as gaining. A steady leak beside a table or beneath traffic is still a leak.
   - Any other place is shown as gaining if it's still keeping memory at regular times, and has done so three times that are old enough to judge. So it is if its peaks have risen steadily through the latest quarter of the time shown, to well above the usual.
   - A place that holds memory and has never released any is never healthy, and the screen never says that it gives its memory back.
5. A row is judged as one place would be, at every depth. Its verdict, reason, figures, peak, chart and rank are just what they would be if the log had given its stacks one plain name.
6. Marking a baseline loses nothing: the same bytes are still allocated, and the whole run can still be seen.
7. Each line counts once, however its bytes arrive, within the limits that README.md gives, and one that can't be read is reported. Memory that was taken in an older log keeps its own age and place.
8. After `@@start`, nothing of the run before is on the chart, at whatever byte that run's log was cut off.
9. A single wrong time never moves the clock by over a week, with two exceptions: one that comes straight after the early line of a real leap, and a run's first time that's far too low, once two right ones have followed it. An early line's bytes still count exactly.

## Other rules

### Lines
- A line counts once its newline is written. Zero bytes before it are passed over, since emptying a log can leave them.
- Time is the log's own. If no lines come, the chart stands still.
- A `TIME start` line is its run's first event, so the line after it can be early. Blank lines, comments and bad lines aren't events, so they don't part an early line from the event after it.
- Bad lines are counted over all the logs, and all else that's reported is forgotten at a new run. Blanks before `@@start` aren't a bad line.
- An allocation at an address that's still in use ends the old block, and is reported as a missed release. It teaches no lifetime, and doesn't count as its place having released anything.
- A line for null needs its place like any other, and a failed allocation needs its size, which may be over an exbibyte.
- Memory belongs to the place that allocated it. A release's place only matters if it's unmatched.
- Places are told apart by their bytes, and a byte that isn't UTF-8 is shown in the form `\xE9`. So a place with that byte and one that's really named with `\xE9` have a row each, though they look alike.

### Files
- If the followed log is emptied or replaced, the new contents continue the same run, unless they begin a new one. Only the file that has the log's name is ever opened, so one that comes and goes while an older one is still being read is missed.
- An older log that's being followed can be emptied or replaced, as the last can. A new file of its name isn't seen if a later log had something in it before the catching up was over. A log that's removed before its turn is still read.
- While all the logs are empty, the header names the last, and the first line may come to any of them.
- Half a line at the end of a file that has been rotated is a bad line of that file, and isn't joined to the next. If the log is emptied instead, it's reported once the log has something else in it, since a copy could still finish it.
- With several logs, the latest bad line is given as `line 2 of a.log.1`. It's counted within its own file, and its log is named as it was given, even if that file has been rotated since.
- If a read fails, the header says so, and it's tried again. Later logs wait for it.

### Call stacks
- Blanks around a frame are ignored, and so are empty frames. A line with no frame is bad, even if it's for null, or is a release that would have matched.
- `--skip` drops a frame wherever it is, and stacks that differ only in dropped frames are one stack. An unmatched release is listed under the innermost frame that's left.
- A recursive frame is a step each time that it appears. A frame that's really named `(no caller)` has a row of its own.
- Right does nothing on a row with no callers, or on the row that such stacks share. That goes by the whole run, so since a baseline, a row can open to just `(no caller)`. A row has its whole history when it's opened, even if the log has been rotated since.
- The chart's title gives the open path, as in `strdup ← audit`, and Enter goes between the open row and the selected caller alone. The header, the trouble in the log and a baseline are still the whole program's.
- `b` and `w` leave the path open, even if that leaves the table empty. A new run goes back to the top.
- Right and Left each end the chart of one row alone, and so does a new run that closes a row. If the row that Left comes back to isn't in the table, as can happen since a baseline, the top one is selected.

### Verdicts
- The overdue age is the age at which four fifths of the bytes that ever reached it are still held. So that what was taken all at once doesn't set it, it's also worked out with the bedrock left out, and no slice counting for more than the third fullest. That prevails where the two are far apart, and takes three slices with memory that outlived them.
- Since a baseline, the overdue age is the whole run's, or longer if what was born since the baseline has lived longer. So an old leak doesn't make its fixed place seem to gain.
- A place that left a residue from every period, and isn't flat, is warming, and not a leak, if each quarter left less than the one before, and the last left at most three quarters of the second. So is one that skipped some periods, unless its peaks rose in all of them.
- A place that holds memory in at most three layers is growing, like a reallocated array, if its peak is a quarter higher each time that the time shown has tripled, and never falls to under half of those peaks. So traffic that's gone each night isn't.
- If a place's occasions make several rhythms, the one that lasts longest gives its Growth and its reason. What it keeps each time is the median of that rhythm's three occasions.
- A place that would otherwise be healthy is settled if its residue is over a tenth of what it holds above the bedrock, or if it holds memory and has never released any. A release before the baseline counts.
- Growth is that of the latest two periods' residue. For a growing place, each of these prevails over what's before it:
  1. The pace of its rhythm does, if it has one.
  2. The pace of its rising peaks does if it's over twice as fast in every period, or if the residue is a one-off or has stopped.
  3. The pace of a climb through the latest quarter does if the other figure is off by over a third of it, or is a one-off's, or is that of peaks whose slowest period rose at under half their average.
- Places with the same verdict are ordered by their Growth, and then by their highest peak.

### The screen
- A column of the chart shows the end of a slice, and anything higher within it as a shaded peak. Slices double in length whenever there would be over 128.
- If bedrock fills over half of the chart, only its top is drawn, and the upper mark on the axis counts from the lower one.
- A baseline is marked at the last line read, and replaces any earlier one. Later lines with that same time are bedrock too. Learned lifetimes and unmatched releases are kept.
- Even while the table lags, it's ranked at once for a new run, a baseline, `w`, a change of path, a failed read, and on catching up.
- A frame that's too long loses its middle, so that a line number at its end shows, and so does the name of one of several logs. Any other name loses its end. A title loses its earliest steps first, then its end, and last the middle of its latest step.
- It exits with 0 after q, 130 after Ctrl-C, 1 if it can't use the terminal, and 2 for a wrong option.
