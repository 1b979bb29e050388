# Notes

## Open questions
None.

## Rules that must always hold
1. A kept capture has everything it needs, however indirectly, and whichever of an object's lines
   names the need. No other object is kept, so a rejected capture leaves nothing behind.
2. Every capture and every object in the inputs has exactly one row in the four lists. An object is
   charged once, however many captures share it and however many lines list it.
3. What's kept never adds up to more than the budget.
4. Adding a lower-ranked capture never displaces a higher-ranked one, as long as the objects that
   were there keep their sizes and needs.
5. A capture is rejected only if it didn't fit at its turn, and the cost given for it is exact.
6. A run writes all of its files or none. It writes none from an input that stops partway through a
   line, or from a ranking with no captures.
7. No step of an update damages a capture that hasn't been withdrawn. One that's live or published
   has everything it needs after every step, and any ranked capture with a root in the mirror's
   listing is withdrawn before an object that it needs is deleted.
8. No copy takes the mirror over budget, or the run over its copy limit.
9. Steps that run to the end, over however many nights, leave exactly the kept objects. None that's
   already held is deleted or copied on the way.
10. The four lists are the same with or without `--mirror` and `--copy-limit`.
11. No file and no summary is changed by joining the objects to a copy of their own lines, or by
    byte order marks at the starts of lines.
12. No option is silently ignored.

## Other rules

### The plan
- A larger budget can lose a low-ranked capture, by letting in a higher-ranked one.
- A capture that adds nothing is kept, even when there's no room left.
- A rank is a capture's position, from 1, so there are no ties. Each list is in its input's order,
  and an object with several lines has its first line's place.
- If the summary can't be printed, the exit code isn't 0, though the lists have been saved.
- An option that's given twice is wrong in any spelling, and even with the same value.

### Reading
- Form feeds separate words too. A line is a comment if its first word has nothing but `#`, as in
  `## note`. A name may have a `#` after its start.
- Names are compared byte for byte, and needn't be UTF-8. A capture may share an object's name.
  Sizes are compared as numbers, so `05` is `5`.
- Byte order marks are dropped from the very start of any line, and nowhere else. So one after
  leading blanks is a mistake, even alone or before a `#`, and a need or a root that begins with one
  is an unknown object.
- A last line needs its ending even if it's a comment or only spaces. An empty input has no line to
  end, and marks alone aren't a line. The mirror's listing may be empty.
- An unknown object, or an object with two sizes, is a mistake even if no capture needs it. So is a
  capture with no roots, a repeated name in the captures or the listing, or a third word in the
  listing. So is a word after a CR on the same line, even in a comment.
- Just one mistake is reported: the objects' come first, then the captures', and then the mirror's.
  Within an input, a word after a CR comes first, and then a missing last line ending. For two
  sizes, the message gives the later line.
- An object's later lines count in line numbers, but toward no limit except by the needs they add.
- Renaming or replacing an input during a run, or changing its permissions, may count as changing
  it.

### Updates
- An object is *held* if the mirror lists it with its right size. A capture is *live* if everything
  it needs is held at the start, and *broken* if it isn't live but the mirror lists one of its
  roots, at any size. To *retire* is to withdraw the lowest-ranked evicted capture that's live and
  not yet withdrawn, and then delete what no kept or remaining live capture needs.
- The steps come in this order:
  1. Withdraw each broken capture, kept or evicted, from the lowest rank up.
  2. Delete each of the mirror's entries, unless it's held and a live or kept capture needs it.
  3. Retire captures while the mirror is over budget.
  4. For each kept capture by rank, copy what it lacks and then publish it, even if it's live.
     Before each copy, retire captures until it fits the budget.
  5. Retire all that remain.
- The steps end before the first copy that would go over `--copy-limit`, with nothing retired for
  it. A copy of 0 bytes counts as a run's first copy. `--copy-limit` is written like the budget, and
  needs `--mirror`.
- A run knows nothing of earlier nights but the listing. So it may withdraw a capture that's already
  withdrawn, was never published or is only partly copied.
