# Notes

## Open questions
- SPEC.md names no commands. The set here is what a score bug, a lower third and a ticker need: rectangles, images, text, digits, offsets and clips. Does the renderer need more, such as fonts or lines?
- "A simple formula using one" is read as a formula of exactly one parameter. To add two parameters to make a position, draw at one inside an offset by the other.
- SPEC.md doesn't say what nesting does with values that the inner block already has. They come along, and can still be changed. Should they be frozen, or dropped?

## Rules that must always hold
1. A patched block draws exactly what I'd get by recording it afresh with those values.
2. Changing one parameter rewrites its own holes and nothing else. Binding the value that it already has rewrites nothing.
3. I can't submit a block while a hole that would be drawn is unfilled, and a hole in a section that's switched off never stops me.
4. A value that doesn't fit is refused and changes nothing. A name is never cut short, and a number never wraps around.
5. A nested block draws what it would by itself, and two copies of it share only the parameters that I gave the same name.
6. Damaged bytes never crash the reader.
