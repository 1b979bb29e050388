# Reviews

## 2027-01-08, of b9f4fe3

One bug, which costs time. No list or step was wrong by README.md's rules.

### Bug: ten rejected captures turn a one-second run into minutes

The input is a chain of 4 million revisions, newest first, and a budget that all but ten of them
fit. It's 160 MB, and well inside the limits.

    awk 'BEGIN { print "r1 1000"; for (i = 2; i <= 4000000; i++) print "r" i, 1000, "r" i-1 }' > objects
    awk 'BEGIN { for (i = 4000000; i >= 1; i--) print "c" i, "r" i }' > captures
    tmp/main objects captures --budget 3999990KB --out plan

**The right answer** is a plan in a second or two. Ten captures are rejected, the eleventh is kept,
and the rest add nothing. SPEC.md says that large shared parts aren't retraced, and README.md's
three slow cases grow with "the number of rejected captures times the size of a part", which here is
ten traces.

**The program** took 162 s on four cores. Its summary and rejected captures were right.

| The same objects, with | Rejected | Time |
|-|-:|-:|
| the command above | 10 | 162 s |
| `--budget 3999996KB` | 4 | 0.7 s |
| the first ten captures left out | 0 | 0.5 s |
| only the first eleven captures | 10 | 0.2 s |

With ten rejected, twice the chain takes four times as long: 2.9 s for half a million revisions,
11 s for 1 million and 42 s for 2 million.

### For the owner to decide

README.md or NOTES.md names each of these gaps. All were tried, and 1 to 5 exit with 0 and no
warning.
1. **A byte order mark on a later list can keep a page without its font.** Join `page 7 logo`,
   `logo 3` to a list that has a mark and then `page 7 font`, `font 20`. The capture `old page` is
   kept, and `font` is evicted. And `cat objects objects`, of a file with a mark, adds an object to
   the summary and to evict-objects.tsv. Should such a mark be dropped, or refused?
2. **A list with no last line ending can swallow the next one's first line.** If the first list
   above ends in an unended `# end`, and the second has no mark, `font` is evicted in the same way.
   That list would be refused on its own, but the joined input can't show the fault.
3. **Joining a low-ranked capture's crawl can evict a higher-ranked capture.** With `page 7 logo`,
   `logo 3` and a budget of 10, `old page` is kept. Join `page 7 font`, `font 20`, `blog 1 page`,
   and rank `new blog` second. Now `old` costs 30, and nothing is kept. The new need does this, even
   without `new`. Skipping the repeat, as the ticket says, would keep `old`, but without the font.
   So NOTES.md's first open question is a choice between its rules 1 and 4, unless such a repeat is
   refused.
4. **A published capture can lose its files with no `withdraw`.** The mirror has `page 7` and
   `font 20`, and serves `P page`. The objects are now `page 7 font`, `font 21` and `news 9`, with
   `N news` ranked first. At `--budget 100 --copy-limit 25`, the steps delete `font` and end without
   copying it, so `P` is broken until the next night. At `--budget 10`, they delete both of its
   files and never withdraw it. No output says which captures are damaged, though README.md asks the
   user to take them down.
5. **A failed command in a pipe looks like a whole input.** A ranking that dies after `x a` gives a
   plan that deletes what its lost lines needed. `--mirror <(false)` is an empty mirror, so the
   steps copy everything and make no room for it.
6. **One object over `--copy-limit` holds up all below it.** With captures of 5, 50 and 1 bytes and
   a limit of 10, the first night succeeds. The next exits with 2, and the third capture is never
   copied.
7. **keep-objects.tsv is misread as a mirror if its first name begins with a byte order mark.** The
   steps delete a name that isn't there, and copy the held object again.

### What else was tried

- About 30,000 random inputs, against a model written for this review, comparing the exit code and
  every file byte for byte. They had repeats with other needs, cycles, sums near 2^63, mirrors, copy
  limits, odd bytes, names of up to 1.2 MB, lines at the edges of the reader's pieces, and damage.
- A 1.6 GB list joined three times, as a file, as a pipe and with a mistake at its end. One line 20
  million times, and one object on 3 million lines with different needs.
- Links, named pipes, a pipe that stalls for two minutes, and inputs that were appended to or
  replaced during a run. Three runs saving to one folder, a kill during the save, a failed write,
  and about 30 spellings of the budget.

The limits of 2^30 objects and references weren't tried.
