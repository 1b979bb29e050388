# rankmark

Chooses which web captures go on a mirror that can't hold them all. It marks one capture at a time,
in order of rank, charges it only for the objects that it adds, and rolls it back if they don't fit.
It writes keep and evict lists, and can give the steps that update a mirror in use. It copies and
deletes nothing itself.

## Running it

    $ stet build -o tmp/rankmark
    $ tmp/rankmark example/objects example/captures --budget 100KB --out tmp/plan
    kept 2 of 3 captures and 5 of 7 objects, in 86,000 of 100,000 bytes
    $ cat tmp/plan/keep-captures.tsv
    news	1	84000	100000
    about	3	2000	16000
    $ cat tmp/plan/evict-captures.tsv
    film	2	903000	16000

`about` costs only 2,000 bytes, since `news` has paid for the style, the font and the logo.

| Input | Each line |
|-|-|
| [objects](example/objects) | `NAME BYTES [NEEDED-OBJECT...]`, in any order. Cycles and repeats are allowed. |
| [captures](example/captures) | `NAME ROOT-OBJECT...`, with the highest rank first |
| [mirror](example/mirror), with `--mirror` | `NAME BYTES`, for what the mirror holds now. It may be empty. |

Spaces, tabs or form feeds separate the fields, so a name can't have them. Lines end in LF or CR LF.
Byte order marks are dropped from the very start of any line, but one that's later in a name stays.
Blank lines and comments are skipped. A line is a comment if its first word has nothing but `#`, as
in `# note`, `## note` or `####`. The budget is in bytes, or has a unit: KB is 1,000 and KiB is
1,024.

These are mistakes, since each could lose part of an input unnoticed:
- A last line with no ending, even if it's a comment or only spaces. The file may have been cut
  short, so end the line only if it's whole. An empty input has no line to end, and byte order
  marks alone aren't a line.
- A captures input that names no capture, whether it's empty or has only comments and blank lines.
- A line such as `#metoo a`, which begins with `#` but isn't a comment. A name can't begin with `#`,
  though it can have one later, and a comment needs a space after its `#`.
- A line whose first word still begins with a byte order mark, as when a space comes before it.

| Output | Columns |
|-|-|
| keep-captures.tsv, evict-captures.tsv | name, rank, extra cost at its turn, room left before its turn |
| keep-objects.tsv, evict-objects.tsv | name, bytes |
| steps.tsv, with `--mirror` | action, name, bytes on the mirror after it |
| mirror.tsv, with `--mirror` | name, bytes, for what the mirror holds after the last step |

The output folder has to be new, or empty and your own, and gets all of its files or none.

The exit code is 0 even if captures were rejected. It's 1 for a mistake in an input, 2 for a wrong
option or an input that can't be read or that changes meanwhile, and 3 if the lists couldn't be
saved. An option that's given twice is wrong, in any spelling and even with the same value.

Let whatever writes the inputs finish first, and check that it succeeded. A cut that falls exactly
at the end of a line can't be seen. What's left can look like a smaller archive, and what only its
lost lines needed would be evicted. So a command that fails in a pipe can pass for a whole input, or
for an empty mirror.

## Joining several crawls

Lists of objects can be joined, as in `cat crawl1/objects crawl2/objects > objects`. A line with the
same name and the same size as an earlier one is a *repeat*: it's that object again, however often
it comes. Sizes are compared as numbers, so `05` is `5`.
- The object counts once in every cost, sum and limit. It has one row, in its first line's place.
- It needs everything that any of its lines names. After `page 7 logo` and `page 7 font`, the page
  is only kept with both. Otherwise a repeat changes nothing, though line numbers still count it.
- The same name with a different size is a mistake, and the message gives the later line. A repeated
  name in the captures or the mirror's listing is always a mistake.

Where two lists meet can't be seen once they're joined. So each has to end its last line, or that
line runs into the next list's first. If it's a comment, it hides that line with no warning. Each
list may begin with a byte order mark.

## Updating a mirror in use

Pass what the mirror holds as `--mirror`, and carry out steps.tsv from the top. An old
keep-objects.tsv will do as the listing. `--copy-limit` is written like the budget, and is the most
that one run will copy. The next night, pass the last mirror.tsv as the mirror.

    $ tmp/rankmark example/objects example/captures --budget 100KB --out tmp/monday \
        --mirror example/mirror --copy-limit 25KB
    kept 2 of 3 captures and 5 of 7 objects, in 86,000 of 100,000 bytes
    copy 2 objects (24,000 bytes) and delete 3 objects (903,700 bytes), leaving 2,000 bytes to copy
    $ cat tmp/monday/steps.tsv
    delete	old.png	963000
    withdraw	film	963000
    delete	film.html	960000
    delete	film.mp4	60000
    copy	news.html	64000
    copy	logo.png	84000
    publish	news	84000
    $ tmp/rankmark example/objects example/captures --budget 100KB --out tmp/tuesday \
        --mirror tmp/monday/mirror.tsv --copy-limit 25KB
    kept 2 of 3 captures and 5 of 7 objects, in 86,000 of 100,000 bytes
    copy 1 object (2,000 bytes) and delete 0 objects (0 bytes), leaving 0 bytes to copy
    $ cat tmp/tuesday/steps.tsv
    publish	news	84000
    copy	about.html	86000
    publish	about	86000

An object is *held* if the mirror lists it with its size in the objects input. A capture is *live*
if everything it needs is held at the start, and *broken* if it isn't live but the mirror lists one
of its roots, at any size. To *retire* is to `withdraw` the lowest-ranked evicted capture that's
live and not yet withdrawn, and then `delete` what no kept or remaining live capture needs. The
steps come in this order:
1. `withdraw` each broken capture, kept or evicted, from the lowest rank up.
2. `delete` each of the mirror's entries, unless it's held and a live or kept capture needs it.
3. Retire captures while the mirror is over budget.
4. For each kept capture by rank, `copy` what it lacks and then `publish` it, even if it's live.
   Before each copy, retire captures until it fits the budget.
5. Retire all that remain.

The steps end before the first copy that would go over `--copy-limit`, with nothing retired for it.
If that's the run's very first copy, no run could get further, so the exit code is 2, the message
names the object, and nothing is written. So one object that's larger than the limit holds up every
copy after it, until the limit is raised.

The listing follows the other inputs' rules, and a repeated name or a third word in it is a mistake.
It's all that a run knows of the mirror:
- Contents aren't compared, so an object that has changed but kept its size isn't copied again.
- A capture gets no `withdraw` if it's no longer ranked, or if none of its roots is listed, and its
  objects may be deleted at once. Take such captures down yourself.
- What isn't listed is never deleted or counted, so a listing that's empty or cut by accident gives
  steps that can overflow the real mirror. And mirror.tsv is only true once every step is done.

## How it avoids retracing

Start reading at src/plan.stet. `stet doc FILE --code` prints a file without its proofs.
1. An object that's named just once joins a *bundle* with whatever names it, so a gallery or a page
   with its images is added up once, and is one step in any trace (src/bundles.stet).
2. Each capture in turn marks its bundles, and is rolled back as soon as it overflows
   (src/collector.stet). What doesn't fit never will, so that's remembered (src/memory.stet). The
   memory can only reject a capture: one that fits is always marked in full. After many rollbacks,
   later captures are priced together, down to a large one that may fit and so pay for the rest.
3. The rejected captures' exact costs are worked out afterward, from the turn at which each bundle
   was kept. Captures with the same large parts share one trace of them, however many there are
   (src/pricing.stet). Where the traces are large and all differ, 256 are made at once, a bit for
   each (src/lanes.stet).

An update (src/update.stet) makes two more traces, each of which visits an object at most once. One
goes backward from what isn't held, to find the live captures (src/survey.stet). The other gives
each object to the one capture that copies or deletes it (src/shares.stet).

## Speed

These times are on four cores, from reading cached files to syncing the lists, and vary by about a
fifth. `bench/time.sh shuffled tmp/rankmark` makes and times the first two archives, and the others
are from test/archives.py and test/scaling.py.

| Archive | Objects | Captures | Time | Memory |
|-|-:|-:|-:|-:|
| 4,000 sites (1.75 GB of input), at 1%, 10% or 60% of its bytes | 10 million | 1 million | 1.5 s | 1,070 MB |
| cross-linked (320 MB of input), at 2% | 1 million | 10,000 | 0.36 s | 170 MB |
| sites that share themes and libraries | 1.1 million | 100,000 | 0.3 s | 100 MB |
| pages that each mix several overlapping themes | 1.1 million | 100,000 | 1 to 3 s, by budget | 150 MB |
| pages that all need the same eight indexes | 2 million | 1 million | 0.6 s | 280 MB |
| one huge cycle | 1.1 million | 100,000 | 1 s | 120 MB |
| a chain of revisions, with a hundred rejected | 1 million | 1 million | 0.6 s | 190 MB |
| a chain of revisions, nearly all rejected | 1.1 million | 100,000 | 0.7 s | 90 MB |
| the same, larger | 11 million | 1 million | 37 s | 640 MB |

In three cases the time still grows with the number of rejected captures times the size of a part.
- They each need a different large part, as in the last row.
- They need the same one, but reach it through many different shared objects, and its files are
  also needed separately. With a million such files, 100,000 captures take about 10 s.
- They need the same such part, and each only stops fitting shortly before its turn. An input that's
  built for that takes a minute for 4,000 rejections.

The memory finds a large capture that fits by sampling. If only one in hundreds does, it can miss
them, and price the rest of a chain as if none of it were kept.

Most of the memory is the names. An input file is read twice and isn't held, but a pipe is held
whole. An input with a mistake is read again by a plain reader, which is far slower and larger:
up to 9 s and 2.6 GB for the first archive.

Any repeat means a second table of names, and a pass to join the lines (src/joining.stet). The first
archive takes about 1.5 times the time and memory with one repeat. Joined to itself, at 20 million
lines, it takes about 2.5 s and 2.3 GB, and refusing that for a mistake takes up to 13 s and 4.7 GB.

With `--mirror`, the first archive at 60% takes about 5 s. It takes 1.5 GB if the mirror is empty,
and 2.5 GB if it has every object. Refusing that listing for a mistake takes 11 s and 3.5 GB.

## What's proved

The rules for plans and updates are proved of the inputs as they were read, and of the answer that's
handed over to be saved. Reading and writing the files is mostly only tested. The proofs are about
runs that finish, and rely on the reader to refuse an unknown object or a name that the mirror lists
twice.

**The plan**, for any objects, ranking and budget (src/plan.stet, with its terms in src/web.stet and
src/demand.stet):
- A kept capture has every object it needs, and an object is kept only if a kept capture needs it.
- The charges add up to the size of the kept objects, each counted once, and that's within budget.
- A capture is kept just when its extra cost fits in the room that higher-ranked ones left.
- Every capture's stated cost is exact, even if it was rejected: it's the size of the objects that
  it needs and no kept capture above it does.
- Adding, removing or changing a capture never displaces one that's ranked above it, or changes its
  cost. New objects may come with it, as long as the old ones keep their sizes and needs
  (src/priority.stet). But a joined list can add a need to an old object, and that can evict a
  capture of any rank.
- A plan with no captures in it is never saved (src/main.stet).

**An update**, for any mirror's listing (src/steps.stet and src/update.stet, with their terms in
src/replay.stet). A capture that's no longer ranked, or has none of its roots listed, can still lose
its objects without being withdrawn.
- After every step, each capture that's live or that this run has published has everything it needs,
  unless it's been withdrawn.
- A ranked capture with a root in the listing is withdrawn before any object that it needs is
  deleted.
- No copy takes the mirror over budget or the run over its limit.
- Each step's count of bytes is the listing's total, plus what's been copied, less what's been
  deleted.
- No held, kept object is deleted or copied, and no kept capture is withdrawn if it's live or this
  run has published it.
- The steps leave exactly the kept objects and captures, unless they stop early. They only do that
  after at least one copy, and when a kept object that's still missing won't fit in the limit.
- A limit is only refused if a kept object that isn't held is larger than it.
- The plan is the same with or without `--mirror` and `--copy-limit`.

**Parts of reading and writing**, each taken alone:
- A size is read as its digits say, or refused if it isn't a whole number below 2^63.
- No name that's picked out of a piece of an input begins with a byte order mark.
- Names are stored unchanged and in order, in batches called *pages*. Looking one up never finds a
  different name.
- Once the repeats have been found, each object gets its lines' size and just the needs that they
  name. Joining fails just when an object has two sizes (src/joining.stet).
- From each page of names, a keep or evict list gets one row for each that belongs on it, in order
  and with the plan's numbers, and no other rows.

## What's checked as it runs

If one of these failed, the run would panic and save nothing.
- Every capture that needs a price gets one.
- No cycle is left among the parts, and no bundle is placed before one that needs it.
- There's always a capture left to retire when room is needed, and no object is deleted twice.
- No name is left in the objects' table twice, once the repeats have been taken out.
- Indexes are in range, and sums don't overflow.

## What's only tested

- Splitting the inputs into pieces, lines and words, storing each name's size and needs, finding
  every name that's there, and refusing each kind of mistake. All of that is compared with the plain
  reader, and test/untidy.py tries it at full size. So it's only tested that an input which stops
  partway through a line is refused, that only blank lines and comments are skipped, and that byte
  order marks at the starts of lines change nothing.
- Finding which lines are repeats, giving an object its first line's place, and counting it once
  toward the limit on sizes. So it's only tested that an input joined to itself gets the same
  answer. All six files are compared with a plain model's, and test/joined.py tries millions of
  lines.
- Noticing that an input has changed, which goes by the size and times that the system reports. So
  it can miss a write through a memory mapping, or one within a tick of the disk's clock.
- Putting each page's rows in the right place in the right file, and saving the files together
  through a crash. The lists are compared with a plain model's, on generated graphs.
- The exact order of an update's steps, such as which capture is retired and that it's no sooner
  than need be, that broken captures are withdrawn first, and the copy at which a limit ends them.
  So is writing steps.tsv and mirror.tsv, and that one night follows on from another. They're
  compared with a plain model's, and test/updates.py checks every step on four large mirrors.
- Reading the options and refusing a repeated one, the summary, the messages and the exit codes.
- That a run finishes, and how fast. test/large.py runs the built program on five large archives,
  and traces again every kept capture and about 2,000 of the rejected ones in each. test/scaling.py
  times it on shared indexes and on chains.

The limits of 2^30 objects and references have no test, since reaching them takes gigabytes. The one
on references has been tried by hand, on both sides of it, with repeats and without.
