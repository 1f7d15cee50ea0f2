# patchblock
Records drawing commands once, into a block of bytes with named holes. For each frame you bind the values that changed, and only their holes are rewritten. It's meant for on-screen graphics such as scores, clocks and captions. Drawing the commands is your renderer's job.

Add it to a project with `stet add PATH tv/patchblock`, and then:

```stet
import tv/patchblock { flag, number, record, rgb, text }

fn main() {
  white = rgb(0xffffff)
  team = record((edit r) => {
    r.text(0, 30, 24, white, text("name", 16))
    r.digits(200, 30, 24, white, number("goals"))
    r.rect(0, 40, number("possession").times(2), 6, white)
  })

  var board = record((edit r) => {
    r.nest(team, "home.")
    r.section(flag("show_away"), (edit shown) => {
      shown.offset(0, 50, (edit below) => below.nest(team, "away."))
    })
  })

  // The away team's holes can stay empty while its section is off.
  board.bind_all([
    ("home.name", :text("Riverside")),
    ("home.goals", :number(0)),
    ("home.possession", :number(55)),
    ("show_away", :flag(false)),
  ])

  board.bind("home.goals", :number(1))  // This rewrites four bytes.
  for command in patchblock.replay(board.submit()) { Console.print("{command}") }
}
```

demo/main.stet is a longer example with a small renderer. Build it with `stet build demo/main.stet -o tmp/demo`, and `tmp/demo > frames.svg` draws three frames of a match.

## Recording
A `Recorder` has the commands `rect`, `image`, `text` and `digits`. `offset`, `clip` and `section` go around others. A position, size, color, id, number or text can be a fixed value or a hole.

| Hole | Its value | Notes |
|-|-|-|
| `number("x")` | `:number(n)` | Add steps with `plus`, `times`, `over`, `modulo` and `clamp`. The answer has to fit in an i32. |
| `color("kit")` | `:color(c)` | |
| `text("name", 16)` | `:text(s)` | The block keeps room for 16 bytes of UTF-8. |
| `flag("on")` | `:flag(b)` | This is a section's condition. So is a number's `is_at_least`, `is_at_most` or `is_exactly`, and any of them can be `negated`. |

`r.nest(block, "home.", [("size", "font_size")])` copies a block in, with any values that it has. Here its `size` becomes `font_size`, and its other names get the prefix. Holes with the same name are one parameter.

## Binding and replaying
| Call | What it does |
|-|-|
| `block.bind(name, value)` | Patches the parameter's holes, and returns how many it rewrote. It fails if the value doesn't fit them all. |
| `block.bind_all(pairs)` | Binds all of the values, or none. |
| `block.bind_slot(slot, value)` | Binds without a lookup. Get the slot once, from `block.slot(name)`. |
| `block.submit()` | Lends the bytes. It fails, with the names in `block.unfilled()`, if a hole that would be drawn has no value. |
| `replay(bytes)`, `decode(bytes)` | Give the commands, one at a time or as a list. |
| `spell_digits(value, min_digits)` | Gives the text that a `digits` command stands for. |

The bytes are records aligned to 8, described at the top of wire.stet. A block must be smaller than 4 GiB. There's no checksum, so damage that leaves valid records isn't noticed.

## Speed
bench/main.stet times a leaderboard with four records in each row. These are from one core of a shared x86-64 machine.

| | 20 rows (3 KB) | 100,000 rows (16 MB) |
|-|-:|-:|
| Record and nest it, once | 30 µs | 0.5 s |
| Bind one row's position, by slot | 13 ns | 13 ns |
| The same, by name | 27 ns | 27 ns |
| Switch a section and submit | 15 ns | 15 ns |
| Bind one width that every row shares | 35 ns | 0.6 ms |
| Bind every row's position | 0.3 µs | 8 ms |
| Record it afresh with fixed values, to compare | 1.5 µs | 10 ms |
| Replay it | 0.4 µs | 2.5 ms |

## What's proved
- No bytes can make the reader panic or loop forever, and `replay` doesn't allocate.
- A value that `bind` or `bind_slot` refuses changes nothing.
- Those two leave the block's size, and what it has noted about other parameters, as they were. For a number, a color or a flag, they change no byte outside the holes listed for that parameter. Listing the right holes, and keeping a text inside its own, are only tested.
- Calling `bind` with the number that a parameter already has changes nothing.
- The range worked out for a formula has exactly the values for which no step overflows and the answer fits. That every usable formula gets a range, and that a block enforces them all, is only tested.

## What's only tested
tests/model.tests builds random scenes with nested blocks and sections, and compares the package with a plain version after every binding. It checks that:
- a patched block decodes to the same commands as a fresh recording with those values;
- submitting fails exactly when a hole that would be drawn is unfilled;
- a value is refused exactly when it doesn't fit, and a binding reports rewriting just its parameter's holes, or none if the value is the same.

The format, `bind_all`, slots and clashes between nested blocks are tested on examples. Inside the recorder and the patcher, indexes and sums are checked at run time. So are a divisor, which must be positive, the order of `clamp`'s limits and `rgb`'s range, where a mistake is a panic.
