# patchblock
Records drawing commands once, into a block of bytes with named holes. For each frame you bind the values that changed, and only their holes are rewritten. It's meant for on-screen graphics such as scores, clocks and captions. Drawing the commands is your renderer's job.

Add it to a project with `stet add PATH tv/patchblock`, and then:

```stet
import tv/patchblock { flag, number, record, rgb, text }

fn main() {
  white = rgb(0xffffff)
  team = record((edit r) => {
    r.text(0, 30, 24, white, text("name", 16))
    r.digits(200, 30, 24, white, number("goals"))
    r.rect(0, 40, number("possession").times(2), 6, white)
  })

  var board = record((edit r) => {
    r.nest(team, "home.")
    r.section(flag("show_away"), (edit shown) => {
      shown.offset(0, 50, (edit below) => below.nest(team, "away."))
    })
  })

  // The away team's holes can stay empty while its section is off.
  board.bind_all([
    ("home.name", :text("Riverside")),
    ("home.goals", :number(0)),
    ("home.possession", :number(55)),
    ("show_away", :flag(false)),
  ])

  board.bind("home.goals", :number(1))  // This rewrites four bytes.
  for command in patchblock.replay(board.submit()) { Console.print("{command}") }
}
```

demo/main.stet is a longer example with a small renderer. Build it with `stet build demo/main.stet -o tmp/demo`, and `tmp/demo > frames.svg` draws three frames of a match.

## Recording
A `Recorder` has the commands `rect`, `image`, `text` and `digits`. `offset`, `clip` and `section` go around others. A position, size, color, id, number or text can be a fixed value or a hole.

| Hole | Its value | Notes |
|-|-|-|
| `number("x")` | `:number(n)` | Add steps with `plus`, `times`, `over`, `modulo` and `clamp`. The answer has to fit in an i32. |
| `color("kit")` | `:color(c)` | |
| `text("name", 16)` | `:text(s)` | The block keeps room for 16 bytes of UTF-8. |
| `flag("on")` | `:flag(b)` | This is a section's condition. So is a number's `is_at_least`, `is_at_most` or `is_exactly`, and any of them can be `negated`. |

`r.nest(block, "home.", [("size", "font_size")])` copies a block in, with any values that it has. Here its `size` becomes `font_size`, and its other names get the prefix. Holes with the same name are one parameter.

## Binding and replaying
| Call | What it does |
|-|-|
| `block.bind(name, value)` | Patches the parameter's holes, and returns how many it rewrote. It fails if the value doesn't fit them all. |
| `block.bind_all(pairs)` | Binds all of the values, or none. |
| `block.bind_slot(slot, value)` | Binds without a lookup. Get the slot once, from `block.slot(name)`. |
| `block.submit()` | Lends the bytes. It fails, with the names in `block.unfilled()`, if a hole that would be drawn has no value. |
| `replay(bytes)`, `decode(bytes)` | Give the commands, one at a time or as a list. |
| `spell_digits(value, min_digits)` | Gives the text that a `digits` command stands for. |

The bytes are records aligned to 8, described at the top of wire.stet. A block must be smaller than 4 GiB. There's no checksum, so damage that leaves valid records isn't noticed.

## Speed
These are from one core of a shared x86-64 machine.

bench/election.stet is the load that the package is tuned for: a block of 396 KB and 9,754 parameters, with 26 pages of 25 rows. Recording it and filling it by name takes 0.55 ms. A frame takes 1.3 µs, to bind 101 numbers by slot and a batch of seven values by name, and to replay 480 commands, which is most of that time. The whole program needs 2 MB.

Three things make a block cheaper:
- A number with just one hole binds fastest, in about 3 ns by slot. So place a row with one `offset`, and not by giving each command the same `y`.
- A formula without `modulo`, and without `times` after `over`, usually takes one multiplication.
- Copies of a nested block share their names and holes, and need about 32 bytes for each parameter.

bench/main.stet times a leaderboard with four records in each row, whose position has four holes.

| | 20 rows (3 KB) | 100,000 rows (16 MB) |
|-|-:|-:|
| Record and nest it, once | 10 µs | 0.1 s |
| Bind one row's position, by slot | 9 ns | 9 ns |
| The same, by name | 20 ns | 20 ns |
| Switch a section and submit | 7 ns | 7 ns |
| Bind one width that every row shares | 22 ns | 0.13 ms |
| Bind every row's position | 0.2 µs | 1 ms |
| Record it afresh with fixed values, to compare | 1.1 µs | 4 ms |
| Replay it | 0.1 µs | 0.5 ms |

Names are looked up by a hash with fixed keys, so someone who can choose a block's parameter names can make it slow.

## What's proved
- No bytes can make the reader panic or loop forever, and `replay` doesn't allocate.
- A value that `bind` or `bind_slot` refuses changes nothing.
- Those two leave the block's size, its names and holes, and its other parameters' numbers and lengths as they were.
- Calling `bind` with the number that a parameter already has reports no holes rewritten.
- In a sound block, that call changes nothing at all, and binding a number, a color or a flag changes no byte outside the holes listed for that parameter. A block is sound if its spare word is zero, and only parameters with a single hole have shortcuts (`is_sound` in block.stet). That every block is sound is only tested, and so are listing the right holes and keeping a text inside its own.
- The range worked out for a formula has exactly the values for which no step overflows and the answer fits. That every usable formula gets a range, and that a block enforces them all, is only tested.

## What's only tested
tests/model.tests builds random scenes with nested blocks and sections, and compares the package with a plain version after every binding. It checks that:
- a patched block decodes to the same commands as a fresh recording with those values;
- submitting fails exactly when a hole that would be drawn is unfilled;
- a value is refused exactly when it doesn't fit, and a binding reports rewriting just its parameter's holes, or none if the value is the same.

patchblock.tests does the same with a second plain version, and compares every byte, every refusal, and which mistake a recording fails with. It covers `bind_all`, slots, long names, large numbers and clashes between nested blocks. wire.tests compares the reader with a plain one on damaged bytes, and shortcut.tests compares the one-multiplication formulas with their steps.

The format, and slots that are used on another block, are tested on examples. Inside the recorder and the patcher, indexes and sums are checked at run time. So are a divisor, which must be positive, the order of `clamp`'s limits and `rgb`'s range, where a mistake is a panic.
