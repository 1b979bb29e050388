# Reviews

## 2027-01-08, of b9f4fe3

One bug, which costs time. No list or step was wrong by README.md's rules.

### Bug: ten rejected captures turn a one-second run into minutes

The input is a chain of 4 million revisions, newest first, and a budget that all but ten of them
fit. It's 160 MB, and well inside the limits.

    awk 'BEGIN { print "r1 1000"; for (i = 2; i <= 4000000; i++) print "r" i, 1000, "r" i-1 }' > objects
    awk 'BEGIN { for (i = 4000000; i >= 1; i--) print "c" i, "r" i }' > captures
    tmp/main objects captures --budget 3999990KB --out plan

**The right answer** is a plan in a second or two. Ten captures are rejected, the eleventh is kept,
and the rest add nothing. SPEC.md says that large shared parts aren't retraced, and README.md's
three slow cases grow with "the number of rejected captures times the size of a part", which here is
ten traces.

**The program** took 162 s on four cores. Its summary and rejected captures were right.

| The same objects, with | Rejected | Time |
|-|-:|-:|
| the command above | 10 | 162 s |
| `--budget 3999996KB` | 4 | 0.7 s |
| the first ten captures left out | 0 | 0.5 s |
| only the first eleven captures | 10 | 0.2 s |

With ten rejected, twice the chain takes four times as long: 2.9 s for half a million revisions,
11 s for 1 million and 42 s for 2 million.

### For the owner to decide

README.md or NOTES.md names each of these gaps. All were tried, and 1 to 5 exit with 0 and no
warning.
1. **A byte order mark on a later list can keep a page without its font.** Join `page 7 logo`,
   `logo 3` to a list that has a mark and then `page 7 font`, `font 20`. The capture `old page` is
   kept, and `font` is evicted. And `cat objects objects`, of a file with a mark, adds an object to
   the summary and to evict-objects.tsv. Should such a mark be dropped, or refused?
2. **A list with no last line ending can swallow the next one's first line.** If the first list
   above ends in an unended `# end`, and the second has no mark, `font` is evicted in the same way.
   That list would be refused on its own, but the joined input can't show the fault.
3. **Joining a low-ranked capture's crawl can evict a higher-ranked capture.** With `page 7 logo`,
   `logo 3` and a budget of 10, `old page` is kept. Join `page 7 font`, `font 20`, `blog 1 page`,
   and rank `new blog` second. Now `old` costs 30, and nothing is kept. The new need does this, even
   without `new`. Skipping the repeat, as the ticket says, would keep `old`, but without the font.
   So NOTES.md's first open question is a choice between its rules 1 and 4, unless such a repeat is
   refused.
4. **A published capture can lose its files with no `withdraw`.** The mirror has `page 7` and
   `font 20`, and serves `P page`. The objects are now `page 7 font`, `font 21` and `news 9`, with
   `N news` ranked first. At `--budget 100 --copy-limit 25`, the steps delete `font` and end without
   copying it, so `P` is broken until the next night. At `--budget 10`, they delete both of its
   files and never withdraw it. No output says which captures are damaged, though README.md asks the
   user to take them down.
5. **A failed command in a pipe looks like a whole input.** A ranking that dies after `x a` gives a
   plan that deletes what its lost lines needed. `--mirror <(false)` is an empty mirror, so the
   steps copy everything and make no room for it.
6. **One object over `--copy-limit` holds up all below it.** With captures of 5, 50 and 1 bytes and
   a limit of 10, the first night succeeds. The next exits with 2, and the third capture is never
   copied.
7. **keep-objects.tsv is misread as a mirror if its first name begins with a byte order mark.** The
   steps delete a name that isn't there, and copy the held object again.

### What else was tried

- About 30,000 random inputs, against a model written for this review, comparing the exit code and
  every file byte for byte. They had repeats with other needs, cycles, sums near 2^63, mirrors, copy
  limits, odd bytes, names of up to 1.2 MB, lines at the edges of the reader's pieces, and damage.
- A 1.6 GB list joined three times, as a file, as a pipe and with a mistake at its end. One line 20
  million times, and one object on 3 million lines with different needs.
- Links, named pipes, a pipe that stalls for two minutes, and inputs that were appended to or
  replaced during a run. Three runs saving to one folder, a kill during the save, a failed write,
  and about 30 spellings of the budget.

The limits of 2^30 objects and references weren't tried.

## 2027-01-08, of 76829f8

A second look at the same code, where the first didn't go. Two bugs: one costs time, and one refuses
a good output folder. No list or step was wrong. The code hasn't changed, so the bug above is open.

### Bug 1: a third shared part turns a one-second run into minutes

Each of 2 million pages has its own image, and needs the same three indexes, which each list a third
of the images. No page fits the budget. It's 185 MB.

    awk -v n=2000000 -v k=3 'BEGIN {
      for (j = 0; j < k; j++) {
        printf "index%d 1000", j; for (i = j; i < n; i += k) printf " img%d", i; print ""
        all = all " index" j
      }
      for (i = 0; i < n; i++) { print "img" i, 1000; print "page" i, 100, "img" i all }
    }' > objects
    awk 'BEGIN { for (i = 0; i < 2000000; i++) print "c" i, "page" i }' > captures
    tmp/main objects captures --budget 10MB --out plan

**The right answer** is a plan in a second or two, as it is with two indexes. SPEC.md says that
large shared parts aren't retraced, and README.md that "captures with the same large parts share one
trace of them". It's none of README.md's three slow cases: every capture needs the same parts, its
page names them directly, and they never fit. Unlike the bug above, it has no chain and no capture
that fits.

**The program** took 197 s and 245 s in two runs on four cores. Its summary and costs were right.

| Pages | Two indexes (`k=2`) | Three indexes |
|-:|-:|-:|
| 500,000 | 0.4 s | 15 s |
| 1 million | 0.6 s | 56 s |
| 2 million | 1.2 s | 197 to 245 s |

Two of the three parts can be tiny. Here a million pages need one index, and two libraries of 50
files and 500 bytes each. That took 52 s, and 0.6 s with one library (`libs=a`).

    awk -v libs="a b" 'BEGIN {
      printf "index 1000"; for (i = 0; i < 1000000; i++) printf " img%d", i; print ""
      for (j = split(libs, lib); j > 0; j--) {
        l = lib[j]; print l 0, 10; print l 1, 10, l 0; all = all " " l 49
        for (m = 2; m < 50; m++) { print l m, 10, l m-1, l m-2; docs = docs " " l m }
      }
      print "docs 1" docs
      for (i = 0; i < 1000000; i++) { print "img" i, 1000; print "page" i, 100, "img" i, "index" all }
    }' > objects
    awk 'BEGIN { for (i = 0; i < 1000000; i++) print "c" i, "page" i; print "docs docs" }' > captures
    tmp/main objects captures --budget 10MB --out plan

### Bug 2 (minor): an empty output folder is refused if someone else owns it

A user would meet this with `sudo`, or with a folder that another volunteer made. As root:

    mkdir -m 777 plan && chown 1000 plan
    tmp/main example/objects example/captures --budget 100KB --out plan

**The right answer** is the lists, or else a message that says the owner is the trouble. README.md
and `--help` ask only for a "new or empty" folder, and NOTES.md's exceptions don't include this one.

**The program** exits with 3 and says `couldn't save the lists: plan: it already exists`. Nothing is
lost. After `chown 0 plan`, the same command succeeds.

### For the owner to decide

These follow on from the seven above. README.md or NOTES.md names all but 9. All were tried, and 8
to 11 exit with 0 and no warning.

8. **Taking a capture out of the ranking deletes its files with no `withdraw`.** The mirror has
   `page 7` and `font 20`, and serves `P page`. With `P` no longer ranked, the first two steps delete
   both files, though the budget has room for them, and no output names `P`.
9. **A second `--mirror` silently replaces the first.** Someone who passes a listing for each of two
   disks gets steps that neither count nor delete what the first lists, and so can overflow the
   mirror. A second `--budget` wins in the same way. Should a repeated option be refused?
10. **An empty output folder that was set up for a group stops being shared.** One with mode 2770
    came back with mode 750 and the runner's own group, so the old group couldn't read the lists. A
    new folder inside such a folder does get its group.
11. **A write through a memory mapping isn't noticed.** While the run waited for piped captures,
    `page 7 logo` was changed that way to `page 7 font`. The plan kept the page and evicted `font`.
12. **An output folder that's in use is only reported at the end.** That's after the rejected
    captures are priced, so a slow run does all of its work, and then exits with 3 and saves none.

### What else was tried

- About 3,000 random archives of up to 2,500 objects and 2,100 captures, with hubs, cycles and sizes
  around 2^32. Each ran for seven nights on its own mirror.tsv, with the ranking, budget and limit
  changing between nights. The lists, the summary's numbers and mirror.tsv matched a model written
  for this review, and no step broke a limit or a capture that any night had published.
- One line of 2.3 GB, output files of over 2 GB, 20,000 names of 30 KB, 5 million objects of about
  4 GiB, a chain 10 million deep through a mirror, and 5 million repeats with their needs reordered.
  None took more than 11 s.
- 300 MB runs of blank lines, spaces, zeros and CRs, and inputs in gzip, UTF-16 and with CR endings.
  A form feed separates fields too, which README.md doesn't say.
- SIGINT, SIGTERM and SIGHUP while reading a pipe and while saving, and a 70 s pause while saving.
  An output folder that was filled or made a link during the save, and the unfinished folder removed.
- One core, ten open files, a full or closed standard output, and paths that were empty, long, not
  UTF-8 or through a link.

The limits of 2^30 objects and references, and a full disk, weren't tried.
