# Timings

These are on four cores, from reading cached files to syncing the lists, and vary by about a fifth.
`bench/time.sh shuffled tmp/rankmark` makes and times the first two archives. The others are from
test/archives.py and test/scaling.py.

| Archive | Objects | Captures | Time | RAM |
|-|-:|-:|-:|-:|
| 4,000 sites (1.75 GB of input), at 1%, 10% or 60% of its bytes | 10 million | 1 million | 1.5 s | 1,070 MB |
| cross-linked (320 MB of input), at 2% | 1 million | 10,000 | 0.36 s | 170 MB |
| sites that share themes and libraries | 1.1 million | 100,000 | 0.3 s | 100 MB |
| pages that each mix several overlapping themes | 1.1 million | 100,000 | 1 to 3 s, by budget | 150 MB |
| pages that all need the same eight indexes | 2 million | 1 million | 0.6 s | 280 MB |
| one huge cycle | 1.1 million | 100,000 | 1 s | 120 MB |
| a chain of revisions, with a hundred rejected | 1 million | 1 million | 0.6 s | 190 MB |
| a chain of revisions, nearly all rejected | 1.1 million | 100,000 | 0.7 s | 90 MB |
| the same, larger | 11 million | 1 million | 37 s | 640 MB |

Most of the RAM holds the names. An input file is read twice and isn't held.

| The first archive | Time | RAM |
|-|-:|-:|
| with a mistake, which the plain reader has to find | up to 9 s | 2.6 GB |
| with one repeated line, which takes a second table of names | 1.5 times as much | 1.5 times as much |
| joined to itself | 2.5 s | 2.3 GB |
| joined to itself, with a mistake | up to 13 s | 4.7 GB |
| at 60%, with an empty mirror | 5 s | 1.5 GB |
| at 60%, with a mirror that has every object | 5 s | 2.5 GB |
| with a mistake in that mirror's listing | 11 s | 3.5 GB |

In three cases the time grows with the number of rejected captures times the size of a *part*,
which is a set of shared objects that are always kept together (src/outline.stet).
- They each need a different large part, as in the larger chain above.
- They need the same one, but reach it through many different shared objects, and its files are
  also needed separately. With a million such files, 100,000 captures take about 10 s.
- They need the same such part, and each only stops fitting shortly before its turn. An input that's
  built for that takes a minute for 4,000 rejections.

src/sampling.stet looks for a large capture that fits. If only one in hundreds does, it can miss
them, and the rest of a chain is then priced as if none of it were kept.
