# The saved format
This is version 1, which `save` writes. Later releases have to go on loading it. tests/version1.block is a sample.

## The envelope
Its numbers are little-endian.

| Offset | Size | What it is |
|-:|-:|-|
| 0 | 8 | The signature, `PATCHBLK` in ASCII. No command starts that way. |
| 8 | 4 | The version, 1. All that follows may differ in another version. |
| 12 | 8 | The size of the contents, n. |
| 20 | n | The contents. |
| 20 + n | 4 | The CRC-32 of all the bytes before it, as gzip and PNG work it out. |

## The contents
They have no padding, and are made of these:

| Item | How it's written |
|-|-|
| unsigned | LEB128, in as few bytes as it takes: seven bits in each byte, lowest first, with the top bit set in all but the last |
| signed | An unsigned that counts 0, -1, 1, -2 and so on, in 64 bits |
| boolean | An unsigned, 0 or 1 |
| range | Two signeds: the least value, and the greatest, which isn't smaller |
| bytes | An unsigned, and that many bytes |
| text | Bytes that are UTF-8 |
| list | An unsigned, and that many entries |

The contents are the records, as bytes, and then a list of parameters.

### Records
They're as wire.stet describes them, and as they were before anything was bound: each hole is zeros, and each section's opcode is `skip`. A text's room is written out, so that a few bytes can't ask for a large block.

### A parameter
1. Its full name, a text.
2. Its kind, an unsigned: 0 for a number, 1 for a color, 2 for a text and 3 for a flag.
3. Only for a number, the range that it accepts.
4. A list of its holes. Each is an unsigned offset in the records, and then what the table gives.
5. A boolean that says whether it has a value, and if so, the value.

| Kind | A hole's offset is that of | After the offset | Value |
|-|-|-|-|
| number | a number's field | 0, and a signed factor and a signed addend, which each fit in an i32 | signed |
| | a number's field | 1, and a list of steps that aren't all `plus` or `times` | |
| | a section's record | 2, a list of steps, the range of answers that switch it on, and a boolean that negates that | |
| color | a color's field | nothing | unsigned, 0xRRGGBBAA |
| text | a text's length | its room in bytes, an unsigned | text |
| flag | a section's record | a boolean that says whether it's negated | boolean |

Form 0 is a formula that only adds and multiplies. Its field gets the low 32 bits of `value * factor + addend`.

A step is an unsigned code and an operand. 0 is `plus` and 1 is `times`, with a signed. 2 is `over` and 3 is `modulo`, with a signed that's positive. 4 is `clamp`, with a range.

## What loading checks
Contents are damaged unless they have just that form, with nothing after it, and:
- Every record is valid, even in a section that's off, and its padding is zeros. Sections and pushes are closed, and don't cross.
- Each hole is in a field of its kind, which is zero and has no other hole. An alignment, `min_digits` and a record's size are never holes.
- Every section has a hole. A text's room, or a fixed text's length, is what its record has space for when it's rounded up to 8.
- The names all differ. Each parameter has a hole, and lists its earliest one first. The parameters are in the order of those holes.
- For every number in a parameter's range, no step overflows, and each answer in form 1 fits in an i32. In form 0, the fields, read as i32s, only have to change by the same amount from each value to the next.
- Each value is one that binding accepts.

So whatever loads is saved again as the same bytes.

## What loading can't notice
**If you write a tool, check for yourself that a form 0 answer fits in an i32 throughout the range.** Take digits from `x` in form 0, with a factor of 1000, an addend of 0, and a range of 3,000,000 to 4,000,000. No answer fits, yet the block loads, and 3,000,000 draws -1294967296.

Loading can't refuse that, because only the low 32 bits of the factor and the addend are saved. `number("x").times(1000).plus(-4_294_967_296)` is sound, is saved with the same factor and addend, and rightly draws that number. Loading only notices a field that wraps around partway through the range, as this one would from 0 to 4,000,000.
