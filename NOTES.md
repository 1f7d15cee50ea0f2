# Notes

## Rules that must always hold
1. A patched block draws exactly what I'd get by recording it afresh with those values.
2. Changing one parameter rewrites its own holes and nothing else. Binding the value that it already has rewrites nothing.
3. I can't submit a block while a hole that would be drawn is unfilled, and a hole in a section that's switched off never stops me.
4. A value that doesn't fit every hole of its parameter, even those in sections that are off, is refused and changes nothing. A name is never cut short, and a number never wraps around. A tool that writes a saved block is trusted not to give it a form 0 formula that wraps around for every value.
5. A nested block draws what it would by itself, and two copies of it share only the parameters that I gave the same name. Two copies that I nest under different prefixes, neither empty, never share a parameter unless I renamed it so.
6. No bytes crash the reader, or crash or hang loading. Whatever loads can be bound without a crash, and what it submits always decodes.
7. A block that I save and load, in this release or a later one, behaves as the original would, whatever I do next: the same submitted bytes, counts, refusals and unfilled names.
8. The list tells the truth: a value of the right kind is accepted exactly if it's within the listed limits, and binding a listed value back rewrites nothing.
9. A parameter that I clear is as if it had never been bound. Its old value is erased from the submitted bytes, even in a section that's off, and isn't saved or nested. Every other parameter keeps its value, and so do copies of the block, and blocks that it was nested in or made from. Once I've bound it again, the block draws what it would if I had bound that value without clearing.
10. However deep a block is, one clearing never takes time out of proportion to its size.

## Other rules
- Names are trusted not to have been chosen so that their 64-bit hashes collide. Loading's time in rule 6 depends on that, and so does refusing another block's slot.
- A name has one kind of value. Names are compared byte for byte.
- A formula has one parameter. Its steps apply left to right in 64 bits. `over` rounds down, and `modulo` is never negative.
- A recording is refused if no value could fit a parameter's holes, or if some remainder of a `modulo` would overflow. That's so even if the steps before it rule that remainder out, as in `number("x").clamp(0, 5).modulo(1 << 40)`.
- A negative width, height or size is passed to the renderer as it is.
- A section's condition is a hole in the section around it, so it has no default. While it has no value, the holes inside it aren't reported as unfilled.
- A recording whose prefixes clash, and that has another mistake too, may fail with either.
- A rename is refused if the nested block lacks that name, or if the name is renamed twice.
- A nested block's value can still be changed, and fills the other holes of that name too. The recording is refused if it doesn't fit them, or if another nested block brings a different one.
- If `bind_all` names a parameter twice, only the last value is written, though the others have to fit too.
- When a text gets shorter, the rest of the old one is erased from the block.
- Bytes that don't start with the whole signature aren't a saved block, even if they're one that was cut short. The version is read next, so a changed version number is an unknown version whatever the checksum says.
- Loading refuses a number that's written in more bytes than it needs, since saving that block would give other bytes.
- Loading accepts a number's limits that are narrower than its saved formulas need, and they still apply once the block is nested or saved again.
