# rankmark

rankmark helps web archivists choose what to put on a mirror that can't hold everything. You give it
your captures in order of importance and a budget in bytes, and it lists what to keep and what to
evict. It copies and deletes nothing itself.

- An *object* is a stored file, such as a page, an image or a font. It has a size, and may need
  other objects.
- A *capture* is something that was archived, such as an article. Its *roots* are the objects that
  it starts from. It needs those, and everything that they need in turn.

Each capture gets a turn, from the highest rank down. Its *extra cost* is the size of the objects
that it needs and that aren't kept yet. If that fits in the room that's left, the capture is kept
with all of them. If not, it's evicted, and the next capture gets its turn.

## Making a plan

    $ stet build -o tmp/rankmark
    $ tmp/rankmark example/objects example/captures --budget 100KB --out tmp/plan
    kept 2 of 3 captures and 5 of 7 objects, in 86,000 of 100,000 bytes
    $ cat tmp/plan/keep-captures.tsv
    news	1	84000	100000
    about	3	2000	16000
    $ cat tmp/plan/evict-captures.tsv
    film	2	903000	16000

Each row has a capture's name, its rank, its extra cost and the room before its turn. `about` costs
only 2,000 bytes, since `news` has paid for the style, the font and the logo. The folder also gets
keep-objects.tsv and evict-objects.tsv, which give each object's name and size. It gets all of its
files or none.

| Input | Each line |
|-|-|
| [objects](example/objects) | `NAME BYTES [NEEDED-OBJECT...]`, in any order, and cycles are allowed |
| [captures](example/captures) | `NAME ROOT...`, with the highest rank first |

Spaces or tabs separate the words. Blank lines are skipped, and so are comments such as `# note`. In
a budget, KB is 1,000 bytes and KiB is 1,024. You can join the lists of several crawls, as in
`cat crawl1/objects crawl2/objects > objects`. Lines with the same name and size are then one
object, which needs everything that any of them names.

The exit code is 0 even if captures were evicted. It's 1 for a mistake in an input, 2 for a wrong or
repeated option or an input that can't be read, and 3 if the lists couldn't be saved.
[NOTES.md](NOTES.md) has the finer rules.

## Updating a mirror in use

With `--mirror`, rankmark also gives the steps that take a mirror to the plan while it goes on
serving visitors. Pass a [listing](example/mirror) of what the mirror holds, with `NAME BYTES` on
each line, such as an old keep-objects.tsv. `--copy-limit` is the most that one run may copy.

    $ tmp/rankmark example/objects example/captures --budget 100KB --out tmp/monday \
        --mirror example/mirror --copy-limit 25KB
    kept 2 of 3 captures and 5 of 7 objects, in 86,000 of 100,000 bytes
    copy 2 objects (24,000 bytes) and delete 3 objects (903,700 bytes), leaving 2,000 bytes to copy
    $ cat tmp/monday/steps.tsv
    delete	old.png	963000
    withdraw	film	963000
    delete	film.html	960000
    delete	film.mp4	60000
    copy	news.html	64000
    copy	logo.png	84000
    publish	news	84000

Carry out the steps from the top. To `withdraw` a capture is to stop offering it to visitors, and to
`publish` it is to start. Each row ends with the bytes on the mirror after that step. The folder's
mirror.tsv lists what the mirror holds once every step is done, so pass that as the next night's
`--mirror` to copy the rest.

## Limits

**Inputs**
- A name can't contain a space, a tab, a CR or a form feed, or begin with `#` or a byte order mark.
  So `#note` is a mistake, and not a comment.
- Every line has to end in LF or CR LF, even the last, since a file without that may have been cut
  short. There has to be at least one capture.
- A cut at the very end of a line can't be seen, and what only the lost lines needed is evicted. So
  a command that fails in a pipe can pass for a whole input, or for an empty mirror.
- Each list that you join has to end its last line. An unended comment would hide the next list's
  first line with no warning.
- A joined list can add a need to an old object, and that can evict a capture of any rank.
- An input that changes during the run is refused with exit code 2, but a write through a memory
  mapping, or within a tick of the disk's clock, can be missed. No two inputs can be the same file
  or pipe.
- The objects' sizes have to add up to less than 2^63 bytes, and so do the mirror's. There can be at
  most 2^30 objects, and 2^30 references between them.

**The output folder**
- It has to be new, or empty and your own, or else it's refused with "it already exists". It can't
  be named as `.` or by a link, and the folder above it has to exist. A folder that can't be used is
  only reported once the plan has been worked out.
- An empty folder is replaced by a new one, which doesn't keep its group or access list.

**Updates**
- Contents aren't compared, so an object that has changed but kept its size isn't copied again.
- A capture that's no longer ranked, or has none of its roots in the listing, gets no `withdraw`,
  and its objects may be deleted at once. Take such captures down yourself.
- What the listing leaves out is never deleted or counted, so the real mirror can overflow.
- An object that's larger than `--copy-limit` holds up every copy after it. On the night that it
  comes first, the run names it, writes nothing and exits with 2.

**Time and RAM**
- On four cores, 10 million objects and a million captures take about 1.5 s and 1 GB. With joined
  lists, a mirror or a mistake to report, they can take up to 13 s and 5 GB. An input from a pipe is
  also held whole. [bench/README.md](bench/README.md) has more timings.
- A run can take a minute or more if many evicted captures each need a different large set of
  objects. A chain of 11 million revisions, with nearly all of its million captures evicted, takes
  37 s.
- It's also slow if they need the same large set, its files are needed separately too, and either
  they reach it through many different shared objects, or each only stops fitting just before its
  turn.
- A long chain can be slow if only one of its captures in hundreds fits.

## What's proved

The compiler proves these for any inputs, as they were read, and for the answer that's handed over
to be saved. The proofs are about runs that finish. They rely on the reader to refuse an unknown
object, or a name that the mirror lists twice.

**The plan** (src/plan.stet and src/priority.stet)
- A kept capture has every object it needs, and an object is kept only if a kept capture needs it.
- Each kept object is charged once, and the total is within the budget.
- A capture is kept just when its extra cost fits in the room that higher-ranked ones left. That
  cost is exact, even for an evicted capture.
- Adding, removing or changing a capture never displaces one above it, or changes that one's cost,
  as long as the old objects keep their sizes and needs.
- The plan is the same with or without `--mirror` and `--copy-limit`, and one with no captures is
  never saved.

**An update** (src/steps.stet and src/update.stet)
- After every step, each capture that was whole on the mirror or that this run has published has
  everything it needs, unless it's been withdrawn.
- A ranked capture with a root in the listing is withdrawn before any object that it needs is
  deleted.
- No copy takes the mirror over budget or the run over its limit. The bytes given for each step are
  the listing's total, plus what's been copied, less what's been deleted.
- A kept object that the listing has at its right size is never deleted or copied. A kept capture
  isn't withdrawn if it was whole, or once this run has published it.
- The steps leave exactly the kept objects and captures, unless they make at least one copy and then
  stop because a missing object won't fit in the limit. A limit is only refused if a missing kept
  object is larger than it.

**Pieces of reading and writing**, each taken alone
- A size is read as its digits say, or refused if it isn't a whole number below 2^63.
- Names are stored unchanged and in order, and looking one up never finds a different name. No name
  that's picked out of an input begins with a byte order mark.
- Once an object's lines have been found, it gets their size and just the needs that they name.
  Joining them fails just when they give two sizes.
- From each batch of names, a list gets just the rows that belong on it, with the plan's numbers.

A few things are checked on every run instead, which panics and saves nothing if one fails. They
include that every evicted capture gets a cost, that an update can always make room and deletes
nothing twice, and that no index is out of range and no sum overflows.

## What's only tested

- The rest of reading is only tested, against a second, plain reader. That covers splitting lines
  and words, skipping comments and byte order marks, finding each name and each object's lines, and
  refusing each kind of mistake.
- Putting the rows in the right files, and the exact order of an update's steps from night to night,
  are tested against a slow model. Writing steps.tsv and mirror.tsv is tested in the same way.
- Tests on a simulated machine cover saving all of the files or none through a crash, noticing that
  an input has changed, the options, the summary, the messages and the exit codes.
- That a run finishes, and how fast, is tested by the scripts in test/, which also check the answers
  for large archives.
- The limits of 2^30 have no test, since reaching them takes gigabytes. The one on references has
  been tried by hand.

## Working on it

`stet prove` checks the proofs, and `stet test --scripts` runs the tests. src/main.stet calls
reading.stet, plan.stet, update.stet and saving.stet, in that order. Start with src/plan.stet, whose
header explains how retracing is avoided. The tests of the whole command are in src/command/.
