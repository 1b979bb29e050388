# Notes

## Open questions
None.

## Rules that must always hold
1. A kept capture has everything it needs, however indirectly, and whichever of an object's lines
   names the need. No other object is kept, so a rejected capture leaves nothing behind.
2. Every capture and every object in the inputs has exactly one row in the four lists. An object is
   charged once, however many captures share it and however many lines list it.
3. What's kept never adds up to more than the budget.
4. Adding a lower-ranked capture never displaces a higher-ranked one, as long as the objects that
   were there keep their sizes and needs.
5. A capture is rejected only if it didn't fit at its turn, and the cost given for it is exact.
6. A run writes all of its files or none. It writes none from an input that stops partway through a
   line, or from a ranking with no captures.
7. No step of an update damages a capture that hasn't been withdrawn. One that's live or published
   has everything it needs after every step, and any ranked capture with a root in the mirror's
   listing is withdrawn before an object that it needs is deleted.
8. No copy takes the mirror over budget, or the run over its copy limit.
9. Steps that run to the end, over however many nights, leave exactly the kept objects. None that's
   already held is deleted or copied on the way.
10. The four lists are the same with or without `--mirror` and `--copy-limit`.
11. No file and no summary is changed by joining the objects to a copy of their own lines, or by
    byte order marks at the starts of lines.
12. No option is silently ignored.

## Other rules
- Marking goes on after a rejection, so a small capture can be kept after a larger, higher-ranked
  one was rejected. It follows that a larger budget can lose a low-ranked capture, by letting in a
  higher-ranked one.
- A capture that adds nothing is kept, even when there's no room left.
- A rank is a capture's position, from 1, so there are no ties. Each list is in its input's order.
- An unknown object or a capture with no roots is a mistake. An object's line can have a mistake
  even if no capture needs that object.
- A CR with a word after it on the same line is a mistake, even in a comment.
- Just one mistake is reported: the objects' come first, then the captures', and then the mirror's.
  Within an input, a word after a CR comes first, and then a missing last line ending.
- Names are compared byte for byte, and needn't be UTF-8. A capture may share an object's name.
- A byte order mark isn't dropped from a needed object's name or a root's, so one that begins with a
  mark is an unknown object. A mark after leading blanks is a mistake even if it's alone or a `#`
  follows.
- Renaming or replacing an input during a run, or changing its permissions, may count as changing
  it.
- No two inputs can be the same file or pipe.
- An empty output folder is replaced by a new one, which doesn't keep its group or access list. It
  can't be named as `.` or by a link, and the folder above it has to exist. One that another user
  owns is refused with "it already exists". An output folder that can't be used is only reported
  once the plan has been worked out.
- If the summary can't be printed, the exit code isn't 0, though the lists have been saved.
- The sizes have to add up to less than 2^63 bytes, and there can be at most 2^30 objects and 2^30
  references between them. A repeat counts toward none of these, except for the needs that it adds.
  The mirror's sizes have a sum of their own, with the same limit.
- A copy of 0 bytes counts as a run's first copy.
- Each night publishes the kept captures again from the top. It may withdraw a capture that's
  already withdrawn, was never published or is only partly copied, if the mirror lists one of its
  roots.
