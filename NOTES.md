# Notes

## Open questions
None.

## Rules that must always hold
1. A capture that's listed as kept has everything it needs, however indirectly, and whichever of an
   object's lines names the need.
2. A shared object is charged once. An object is charged once and has one row, however many lines
   list it.
3. What's kept never adds up to more than the budget.
4. Adding a lower-ranked capture never displaces a higher-ranked one, as long as the objects that
   were there keep their sizes and needs.
5. A capture is rejected only if it didn't fit at its turn, and the cost given for it is exact.
6. A rejected capture leaves nothing behind: an object is kept only if a kept capture needs it.
7. Every capture and every object is on just one list, and I never get half of the lists. With
   `--mirror`, I get all six files or none.
8. No lists are written from an input that stops partway through a line, or from a ranking with no
   captures.
9. Whenever lists are written, every line of the objects and the captures that's neither blank nor
   a comment has its row on exactly one of the four. An object's lines share one row.
10. After every step of an update, each live or published capture that isn't withdrawn has
    everything it needs.
11. No copy takes the mirror over budget, or the run over its copy limit.
12. Steps that run to the end, over however many nights, leave exactly the kept objects.
13. No held, kept object is ever deleted or copied.
14. Neither `--mirror` nor `--copy-limit` changes the four lists.
15. Joining an objects input to a copy of its own records changes no file that's written, and no
    summary.
16. Byte order marks at the starts of lines change no file that's written, and no summary.
17. A ranked capture with a root in the mirror's listing is withdrawn before any object that it needs
    is deleted.
18. No option that I give is silently ignored.

## Other rules
- Marking goes on after a rejection, so a small capture can be kept after a larger, higher-ranked
  one was rejected. It follows that a larger budget can lose a low-ranked capture, by letting in a
  higher-ranked one.
- A rejected capture's extra cost is all that it would have added, and not just the part that's over
  the budget.
- There are keep and evict lists for both captures and objects.
- An unknown object, a repeated capture, an object that's listed with two sizes or a capture with no
  objects is a mistake, and nothing is written. That holds even if no capture needs the object that
  has two sizes, or that refers to the unknown one.
- A line with an earlier object's name and size is that object again, and it keeps its first line's
  place. Line numbers in messages count repeats too.
- A CR with a word after it on the same line is a mistake too, even in a comment.
- Just one mistake is reported: the objects' come first, then the captures', and then the mirror's.
  Within an input, a word after a CR comes first, and then a missing last line ending.
- An object that no capture needs is evicted.
- A capture that adds nothing is kept, even when there's no room left.
- Names are compared byte for byte, and needn't be UTF-8. A capture may share an object's name.
- If an input file changes between being opened and all of them being read, nothing is written, and
  the exit code is 2. Renaming or replacing it, or changing its permissions, may count as a change.
- No two inputs can be the same file or pipe.
- An empty output folder is replaced by a new one, which doesn't keep its group or access list. It
  can't be named as `.` or by a link, and the folder above it has to exist. One that another user
  owns is refused with "it already exists". An output folder that can't be used is only reported
  once the plan has been worked out.
- If the summary can't be printed, the exit code isn't 0, though the lists have been saved.
- A rank is a capture's position, from 1, so there are no ties. Each list is in its input's order.
- The sizes have to add up to less than 2^63 bytes, and there can be at most 2^30 objects and 2^30
  references between them. A repeat counts toward none of these, except for the needs that it adds.
  The mirror's sizes have a sum of their own, with the same limit.
- A copy of 0 bytes counts as a run's first copy. An object that's larger than `--copy-limit` is
  only refused on the night when it comes first.
- A run knows nothing of earlier nights but the mirror's listing. So each night publishes the kept
  captures again from the top, and may withdraw a capture that's already withdrawn or was never
  published, if the mirror lists one of its roots. That includes one that's only partly copied.
- A mark isn't dropped from a needed object's name or a root's, so one that begins with a mark is
  an unknown object. A mark after leading blanks is a mistake even if it's alone or a `#` follows.
