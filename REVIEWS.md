# Reviews

## 2027-01-08, at c0cb087
No bug was found.

### What was tried
All of it was done from a separate project that added the package.
- README.md's three examples, the demo and bench/main.stet.
- About 3 million random steps, compared with a new plain model: recording, nesting, renaming, binding in all three ways, clearing, copying, saving and loading. Counts, limits, lists, unfilled names, submitted bytes and commands all agreed, as did which calls were refused. The steps had numbers at each limit, and texts with NULs, newlines and emoji.
- 1.4 million saved blocks with a few wrong bytes and a correct checksum. None caused a panic. The 277,000 that loaded were saved as the same bytes, and could be bound at their limits, cleared, decoded and nested.
- 15 shapes of block at 100,000 and 400,000 rows, with all formulas different, all names the same, or names that are long and alike. No stage took over a second.
- A block of 4 GiB less 8 bytes, which was bound, cleared, saved and loaded. One of 4 GiB is refused.

### For the owner to decide
1. **Should submitted bytes show damage?** README.md says that they have no checksum. Record a rectangle and then the digits 2. The first 32 bytes decode as just the rectangle, and with the low bit of byte 60 flipped, the digits are 3. Neither gives an error, so a link to the renderer that loses or changes bytes could put a wrong score on air.
2. **Does clearing have to be quick in very deep blocks?** Take n sections inside one another, all on. In the innermost, put n sections side by side, all off, each with a hole for `x`. Clearing a bound `x` took 0.5 s for n = 10,000, 1.9 s for 20,000 and 7.7 s for 40,000, which is a saved block of 2.5 MB. No real graphic is so deep, and no rule promises a time.

### Known limits that the owner has settled
The ticket for saving says that names are trusted not to have been chosen to collide. This is what happens if they are.
- Take a block with the numbers `x` and `bbgicpnpgbocfjom`, in that order, and another with only `ofmopjdhjgifhmpg`. The second takes the slot of `x`, and binds or clears its own parameter. Binding by the first block's other slot panics. Finding those names took 32 s.
- With names chosen to crowd the index, loading took 3 s for 100,000 of them, and 16 s for 200,000, which is 14 MB. So "No bytes crash or hang loading", in NOTES.md, only holds for trusted names.

## 2027-01-08, at 10b5f71
No bug was found. This review looked where the one above didn't.

### What was tried
- A writer of saved blocks in Python, which follows FORMAT.md and wire.stet's table of records, and works out formulas with unbounded integers. All 30,000 of its blocks loaded. Over 440,000 bindings, clearings and nestings, the counts and the commands agreed, and so did the bytes that were saved at the end. Formulas had up to six steps, with operands up to 64 bits, and digits were padded to as many as 255.
- The first tenth of that as JavaScript, and in a development build, with the same answers. The package as it was at ef8ff36, before clearing, loads all 30,000 blocks and saves the same bytes.
- Eight jobs on four cores that copied, bound, cleared, nested, saved and loaded one template, 100,000 times each. None disturbed another, or the template.
- Swapping two texts in one batch, swapping two names by renames, nesting a block twice into its own replacement, reusing a formula, and recording on after a closure has failed. Binding a text that's borrowed from the same block doesn't compile, and nor does drawing on the outer recorder inside a section.
- 72 million ordinary names, such as `page12.seat7.name`, in a C copy of the names' hash. No two collided.
- Loading's memory, on 8 to 13 MB of steps, of zero fields or of sections. The most was 18 times the bytes, as README.md says.
- README.md's `take_over`. It keeps the old design if the file is cut short, and fails if the file is missing or a value no longer fits.

### For the owner to decide
1. **Should loading refuse a formula that only fits by wrapping?** Write a saved block by hand, with digits from `x` in form 0, a factor of 1000, an addend of 0, and limits of 3,000,000 to 4,000,000. It loads, and binding 3,000,000 draws -1294967296. With a factor of 1, and limits of 2147483647 to 2147483648, the second of those draws -2147483648. FORMAT.md allows both, since it keeps only the low 32 bits of a formula, and a sound recording with huge operands saved exactly the second block's bytes. But README.md says that a loaded number within its limits never "wraps around in a field", and the claim only says that the field changes evenly. A faulty tool's author could be misled. Limits of 0 to 4,000,000 are refused.
2. **Should two copies share a parameter when their prefixes differ?** Nest a cell that has `votes` 11 times in a row, with the prefixes `1.` to `11.`. Nest that row 11 times, as `seat1` to `seat11`. The board has 120 parameters for its 121 cells, and binding `seat111.votes` rewrites two of them, with no warning. NOTES.md says that a prefix brings no separator, and README.md doesn't mention the risk.
3. **May a hidden section's values go to the renderer?** Put the text `winner` in a section on the flag `reveal`. Bind them to "Zoë" and false. The submitted bytes contain "Zoë". That follows from using skip markers, but it matters if a result is under embargo and others can read those bytes. README.md doesn't warn of it.
