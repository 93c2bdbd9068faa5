# Notes

## Open questions
- **What does the log look like?** SPEC.md gives no format, so the program has a plain one of its own, with a line for each allocation or release.
- **When does startup end?** A log can't tell a slow startup from a leak while it's going on. Startup is taken to be the log's first minute, and `--startup` changes that.

## Rules that must always hold
1. The layers sum to exactly the bytes still allocated, and each byte lies in the layer of its birth.
2. An address that's reused after its release starts a new life, with its own age, size and place.
3. Memory taken once at startup is never ranked as a continuing leak.
4. A release that matches no allocation is reported separately, and takes nothing from any layer.
5. A place is called a leak only if it left a residue from every period, and leaks are listed first.
6. Marking a baseline loses nothing: the same bytes are still allocated, and the whole run can still be seen.
7. Each line of the log counts once, however its bytes arrive, and one that can't be read is reported.
