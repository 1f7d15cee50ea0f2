# Reviews

## 2027-01-08, at c0cb087
No bug was found.

### What was tried
All of it was done from a separate project that added the package.
- README.md's three examples, the demo and bench/main.stet.
- About 3 million random steps, compared with a new plain model: recording, nesting, renaming, binding in all three ways, clearing, copying, saving and loading. Counts, limits, lists, unfilled names, submitted bytes and commands all agreed, as did which calls were refused. The steps had numbers at each limit, and texts with NULs, newlines and emoji.
- 1.4 million saved blocks with a few wrong bytes and a correct checksum. None caused a panic. The 277,000 that loaded were saved as the same bytes, and could be bound at their limits, cleared, decoded and nested.
- 15 shapes of block at 100,000 and 400,000 rows, with all formulas different, all names the same, or names that are long and alike. No stage took over a second.
- A block of 4 GiB less 8 bytes, which was bound, cleared, saved and loaded. One of 4 GiB is refused.

### For the owner to decide
1. **Should submitted bytes show damage?** README.md says that they have no checksum. Record a rectangle and then the digits 2. The first 32 bytes decode as just the rectangle, and with the low bit of byte 60 flipped, the digits are 3. Neither gives an error, so a link to the renderer that loses or changes bytes could put a wrong score on air.
2. **Does clearing have to be quick in very deep blocks?** Take n sections inside one another, all on. In the innermost, put n sections side by side, all off, each with a hole for `x`. Clearing a bound `x` took 0.5 s for n = 10,000, 1.9 s for 20,000 and 7.7 s for 40,000, which is a saved block of 2.5 MB. No real graphic is so deep, and no rule promises a time.

### Known limits that the owner has settled
The ticket for saving says that names are trusted not to have been chosen to collide. This is what happens if they are.
- Take a block with the numbers `x` and `bbgicpnpgbocfjom`, in that order, and another with only `ofmopjdhjgifhmpg`. The second takes the slot of `x`, and binds or clears its own parameter. Binding by the first block's other slot panics. Finding those names took 32 s.
- With names chosen to crowd the index, loading took 3 s for 100,000 of them, and 16 s for 200,000, which is 14 MB. So "No bytes crash or hang loading", in NOTES.md, only holds for trusted names.
