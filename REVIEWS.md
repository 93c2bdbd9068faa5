# Reviews

## 2027-01-09, of d5a8c7f
Two bugs were found. Neither loses a byte or gives a wrong total.

### What was tried
All of it was on the built program, in a terminal.
- Several logs: out of order, given twice, with one missing, compressed, and cut mid-line. Links, pipes, folders and a name that isn't UTF-8. Rotation by renaming, by copying and emptying, by a link and by replacing the folder.
- Odd lines: CR LF, a byte order mark, escape codes, wide characters, a name of 600 kB, odd numbers and nearly an exbibyte.
- 60 random sets of three logs, half with `--stacks`, under random keys, rotations and screen sizes from one column up. None panicked, and each total and count of blocks matched a plain model.
- Runs of a week with caches of many kinds, alone and behind the same wrapper as a leak.
- Logs of up to 2 GB, 100,000 places, and stacks 2,000 frames deep.

### Bug 1: a table that never grows is the top leak
A table of 20,000 entries is loaded at startup. Each minute one entry, drawn at random, is released and replaced. Another place really leaks. This writes the log:

    import random
    random.seed(1)
    table = list(range(1, 20_001))
    for a in table: print(f"0 alloc {a:x} 1000 table")
    for t in range(60, 604_801, 60):
        i = random.randrange(len(table))
        print(f"{t} free {table[i]:x} table")
        table[i] = 100_000 + t
        print(f"{t} alloc {table[i]:x} 1000 table")
        print(f"{t} alloc {table[i] + 1:x} 100 real_leak")

**The right answer.** `real_leak` is first, and `table` isn't shown as gaining. It holds exactly 20,000,000 bytes all week, and gives back a block for each that it takes. SPEC.md's purpose is to tell a growing leak from what isn't one, and README.md says that a large table from startup doesn't make a cache in its place seem to gain. Its exception for a cache before its first expiries doesn't apply, since 2,154 entries that were born after startup have been released.

**What it did.** It shows this, and the same verdicts and order at the end of each of the seven days. Enter shows that the top of `table`'s own chart is flat.

    leak     table       20.0 MB ▅▅▆▆▆▆▇▇  +53.1 kB/h  ~2d15h
    leak     real_leak    1.0 MB ▇▇▇▇▇▇▇▇   +6.0 kB/h       -

A table of 100,000 entries does the same. One of 5,000 is a `leak` after a day, and `learning` after three. The program may well be following NOTES.md's rule for residue here, so that rule may have to change too.

### Bug 2: catching up takes minutes if the table has many rows
This writes 10.5 million lines (2 GB), from 50,021 call sites behind one wrapper, over 69 hours:

    sites, due = 50_021, {}
    for i in range(6_000_000):
        for a in due.pop(i, ()): print(i // 24, f"free {a:x} f")
        print(i // 24, f"alloc {i + 1:x} 100 main;{'some::module::function;' * 12}site{i % sites};malloc")
        due.setdefault(i + 1 + i * 7919 % 3_000_017, []).append(i + 1)

**The right answer.** `--stacks --skip malloc` catches up in seconds, as `--stacks` does. They read the same lines and keep the same stacks, and `--skip` is what the help page says to use for a wrapper. README.md gives three million lines a second for plain names, and doesn't say that more places slow that down.

**What it did.** It took over three minutes. These are the times until the header says `following`:

| Sites | `--stacks` | `--stacks --skip malloc` | Neither |
|-|-|-|-|
| 100 | 6 s | 7 s | 4 s |
| 10,007 | 12 s | 54 s | 15 s |
| 50,021 | 17 s | 197 s | 48 s |

### For the owner to decide
NOTES.md or README.md names each of these gaps, apart from the shortened log in 4. The first three lose lines without a warning. "The three logs" are those of a service that holds 9.4 MB after three days, rotated nightly, in which `audit` leaks 1,000 bytes a minute.

1. **The service is still writing to an older log.** That's so if a rotation has made an empty `a.log`, and the service hasn't reopened it. Given the three logs, with the third day then added to `a.log.1`, the header says `following a.log`, and stays at 7.9 MB after 2d. Likewise, a second writer's lines to a renamed log are lost once the new file has been taken up. Should it go on watching the older file?
2. **The last log is copied and emptied during the catching up,** as logrotate's `copytruncate` does. Its whole day is lost: 7.9 MB after 2d, with nothing reported. Bug 2 makes this likelier. Should it at least say that the log has shrunk since it was opened?
3. **Two rotations during the catching up** lose the file that came between them, with nothing reported.
4. **The last log is replaced by a copy of itself,** as rsync does when it fetches a log again. Its lines are played twice. `audit` falls from `leak` to `growing`, its last day's memory seems new, and there are 1,501 missed releases and 4,318 late lines. Cutting five bytes off the log's end, or naming it twice, does the same. Should a file that begins with what has been read carry on from there?
5. **The oldest log begins partway through a time,** as can happen when a buffered writer's log is copied and emptied. With `000060` left of `1800000060`, a steady leak of three days is a `burst` after `20836d7h`, and the only report is 1 early line. README.md says only that the run seems older, and not that this hides a leak. Should a run's first time be believed on the word of one line?

The limits that the owner has settled were as README.md gives them, where they were tried: a slow startup, a cache before its first expiries, a pool that fills evenly, a table that's slow to build, a time that's wrong by under a week, and a swallowed `TIME start`.

## 2027-01-09, second review, of 192abda
One new bug was found. It hides growth, and gives no wrong total. The code is as it was for the review above, so that one's two bugs and five gaps are still open.

### What was tried
All of it was on the built program, in a terminal, and away from what the first review tried.
- Growth that leaves no residue: backlogs, reallocated buffers and doubling arrays, which began at the start or on a later day.
- A baseline on the fourth day of eight, over leaks that were fixed or began there, caches, changed expiry times and a nightly job. Leaks that pause, are cleared once, or come at random times.
- Keys sent all at once against the same keys one at a time, and a log written in random pieces against the same log read whole. The screens matched.
- Signals, Ctrl-Z, a terminal that closes or is missing, pasted text, and odd values of `--startup`. Nothing panicked or hung.
- Three million live blocks at aligned addresses, 300,000 restarts, and unmatched releases from 200,000 places. Each was read in about a second or less. With 50,000 places and a log that's growing, keys took under a second, though the program used a whole core.

### Bug 3: a backlog that begins partway through the run is `healthy`
A queue gets two blocks a minute. Its worker keeps up for two days, and then takes only three blocks of each four, oldest first. This writes the log:

    queue = []
    for m in range(7 * 1440 + 1):
        for a in (2 * m + 1, 2 * m + 2):
            print(60 * m, f"alloc {a:x} 100000 queue")
            queue.append(a)
        for _ in range(1 if m > 2 * 1440 and m % 2 == 0 else 2):
            print(60 * m, f"free {queue.pop(0):x} worker")
        print(60 * m, f"alloc {10**6 + m:x} 500 session")
        if m >= 60: print(60 * m, f"free {10**6 + m - 60:x} session")

**The right answer.** `queue` is `growing`, at about 3 MB/h. It has risen in a straight line for five days, from nothing to 360 MB, which is nearly all of the program's memory. The help page says that `growing` is for a place that "is gaining, but began lately, skips periods or has a backlog". Neither README.md nor NOTES.md says that a backlog has to begin with the run.

**What it did.** It shows this, under a chart that climbs for those five days:

    healthy  queue      360.0 MB ········               ~7h8m
    healthy  session     30.0 kB ········             ~57m51s
    It gives its memory back. Its memory counts as residue after 1d7h.

With the same log cut short or carried on:

| After | `queue` holds | Its verdict |
|-|-|-|
| 2d6h and 2d12h | 18 and 36 MB | `burst`, which "rose far above its usual level lately, but not steadily" |
| Each whole day from 3d to 14d | 72 to 864 MB | `healthy`, with no growth |
| 15d | 936 MB | `growing` |

The same backlog from the first minute is `growing` at +3.0 MB/h. So is this one an hour after a baseline on day 6, but nothing in the table suggests marking one. A single buffer that's reallocated each minute, and grows steadily from the end of day 2, is also `healthy` after three, four and five days.

### For the owner to decide
These go on from the five above. NOTES.md or README.md gives the rule behind each.

6. **A log that's given its size before it's written,** as a tracer that writes through `mmap` does. With a file of 1 MB of zeros and one line, 999 more lines were written over the zeros, and none was seen. The header said `following`, with 100 B in 1 block, and nothing was reported. They showed only when the file was cut to its true length. README.md does say to append. Should zeros at the end of a log count as not written yet?
7. **A leak that comes at random times,** as on a rare error path. Each of 100 places kept 10 MB about once a day, and never released any. After a week 32 were `settled`, some of them holding 90 MB, 5 were `warming`, and only 3 were a `leak`. A `settled` place is listed below every `burst`, with no growth. README.md promises only "regular times", and doesn't say what irregular ones get. Should it, or should such a place rank higher?
8. **Threads that log slightly out of order.** A place gave back all of its 86,400 blocks in a day, but one release in a thousand was written just before its allocation, with the right times, 1 ms apart. The place is a `leak` of 86 kB, and the only sign is 86 unmatched releases, under the releaser's name. Should a release cancel an allocation that follows it in the file but has an earlier time?
9. **A comment that ends in the mark,** such as `# restarts are marked with @@start`, clears the run, and counts as 1 bad line. README.md says both that comments are passed over, and that any line ending in the mark will do. Which should prevail?
