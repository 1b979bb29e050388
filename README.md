# rankmark

Chooses which web captures go on a mirror that can't hold them all. It marks one capture at a time,
in order of rank, charges it only for the objects that it adds, and rolls it back if they don't fit.
It writes keep and evict lists, and deletes nothing itself.

## Running it

    $ stet build -o tmp/rankmark
    $ tmp/rankmark example/objects example/captures --budget 100KB --out tmp/plan
    kept 2 of 3 captures and 5 of 7 objects, in 86,000 of 100,000 bytes
    $ cat tmp/plan/keep-captures.tsv
    news	1	84000	100000
    about	3	2000	16000
    $ cat tmp/plan/evict-captures.tsv
    film	2	903000	16000

`about` costs only 2,000 bytes, since `news` has paid for the style, the font and the logo.

| Input | Each line |
|-|-|
| [objects](example/objects) | `NAME BYTES [NEEDED-OBJECT...]`, in any order. Cycles are allowed. |
| [captures](example/captures) | `NAME ROOT-OBJECT...`, with the highest rank first |

Spaces or tabs separate the fields, so a name can't have them. Blank lines, and lines that begin
with `#`, are skipped. The budget is in bytes, or has a unit: KB is 1,000 and KiB is 1,024.

| Output | Columns |
|-|-|
| keep-captures.tsv, evict-captures.tsv | name, rank, extra cost at its turn, room left before its turn |
| keep-objects.tsv, evict-objects.tsv | name, bytes |

The output folder has to be new or empty, and gets all four lists or none. The exit code is 0 even
if captures were rejected. It's 1 for a mistake in an input, 2 for a wrong option or an input that
can't be read, and 3 if the lists couldn't be saved.

## How it avoids retracing

A trace never enters what's kept, so only rejected captures can repeat work. Large parts of the
graph that keep being rolled back are remembered as sets, and later traces stop at them. The sets
are bitmap tries with cached unions and sizes, so a cost stays exact when parts overlap, or when
some of a part has since been kept. The memory can only reject a capture: one that fits is always
marked in full. Start reading at src/collector.stet.

These times are for archives from test/archives.py, on four cores.

| Archive | Objects | Captures | Time | Memory | Time with no remembering |
|-|-:|-:|-:|-:|-:|
| sites that share themes and libraries | 1.1 million | 100,000 | 2 s | 210 MB | 113 s |
| the same, larger | 11 million | 1 million | 25 s | 2 GB | |
| a chain of revisions | 1.1 million | 100,000 | 4 s | 190 MB | |
| one huge cycle | 1.1 million | 100,000 | 2 s | 210 MB | |
| a random tangle | 1.1 million | 10,000 | 43 s | 310 MB | 12 s |

As the last row shows, remembering is a loss where no two captures need the same large parts. Its
work is limited to a small multiple of the tracing that gets rolled back.

## What's proved

These hold for any graph, ranking and budget, in any plan that the collector returns.
- A kept capture has everything it needs, and an object is kept only if a kept capture needs it.
- The charges add up to the size of the kept objects, each counted once, and that's within budget.
- A capture is kept just when its stated cost fits in the room that higher-ranked ones left.
- Adding, removing or changing captures changes nothing about the turns of those ranked above them.

## What's only tested

- That a rejected capture's stated cost is exact, and so that no capture which fits is rejected. A
  full trace is proved to find the exact cost, but the memory isn't. Whole plans are compared with a
  plain model's, on generated graphs.
- Reading the inputs, writing the plan as lists, and saving those together through a crash.
- That a run finishes, and how fast. Indexes and sums are checked at run time.
