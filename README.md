# patchblock
Records drawing commands once, into a block of bytes with named holes. For each frame you bind the values that changed, and only their holes are rewritten. It's meant for on-screen graphics such as scores, clocks and captions. Drawing the commands is your renderer's job.

Add it to a project with `stet add PATH tv/patchblock`, and then:

```stet
import tv/patchblock { flag, number, record, rgb, text }

fn main() {
  white = rgb(0xffffff)
  team = record((edit r) => {
    r.text(0, 30, 24, white, text("name", 16))
    r.digits(200, 30, 24, white, number("goals"))
    r.rect(0, 40, number("possession").times(2), 6, white)
  })

  var board = record((edit r) => {
    r.nest(team, "home.")
    r.section(flag("show_away"), (edit shown) => {
      shown.offset(0, 50, (edit below) => below.nest(team, "away."))
    })
  })

  // The away team's holes can stay empty while its section is off.
  board.bind_all([
    ("home.name", :text("Riverside")),
    ("home.goals", :number(0)),
    ("home.possession", :number(55)),
    ("show_away", :flag(false)),
  ])

  board.bind("home.goals", :number(1))  // This rewrites four bytes.
  for command in patchblock.replay(board.submit()) { Console.print("{command}") }
}
```

demo/main.stet is a longer example with a small renderer. Build it with `stet build demo/main.stet -o tmp/demo`, and `tmp/demo > frames.svg` draws three frames of a match.

## Recording
A `Recorder` has the commands `rect`, `image`, `text` and `digits`. `offset`, `clip` and `section` go around others. A position, size, color, id, number or text can be a fixed value or a hole.

| Hole | Its value | Notes |
|-|-|-|
| `number("x")` | `:number(n)` | Add steps with `plus`, `times`, `over`, `modulo` and `clamp`. The answer has to fit in an i32. |
| `color("kit")` | `:color(c)` | |
| `text("name", 16)` | `:text(s)` | The block keeps room for 16 bytes of UTF-8. |
| `flag("on")` | `:flag(b)` | This is a section's condition. So is a number's `is_at_least`, `is_at_most` or `is_exactly`, and any of them can be `negated`. |

`r.nest(block, "home.", [("size", "font_size")])` copies a block in, with any values that it has. Here its `size` becomes `font_size`, and its other names get the prefix. Holes with the same name are one parameter.

A prefix brings no separator, so end it with one of your own. Otherwise two copies can get the same name by accident, as `seat1` with `11.votes` and `seat11` with `1.votes` do. If two nested parameters get the same full name from two different prefixes, and neither prefix is empty, `record` fails with `:clashing_prefixes(name)`.
- That covers all that one recording nests, also inside offsets, clips and sections, whatever else has the name.
- Only the prefixes given in that recording count. A recorded or loaded block's names are taken whole.
- To share a parameter on purpose, use the same prefix, an empty prefix or a rename, or record a hole of that name directly.

## Binding and replaying
| Call | What it does |
|-|-|
| `block.bind(name, value)` | Patches the parameter's holes, and returns how many it rewrote. It fails if the value doesn't fit them all. |
| `block.bind_all(pairs)` | Binds all of the values, or none. |
| `block.bind_slot(slot, value)` | Binds without a lookup. Get the slot once, from `block.slot(name)`. |
| `block.submit()` | Lends the bytes. It fails, with the names in `block.unfilled()`, if a hole that would be drawn has no value. |
| `replay(bytes)`, `decode(bytes)` | Give the commands, one at a time or as a list. |
| `spell_digits(value, min_digits)` | Gives the text that a `digits` command stands for. |

The submitted bytes are records aligned to 8, described at the top of wire.stet. A block must be smaller than 4 GiB. There's no checksum, so damage that leaves valid records isn't noticed.

**All of a section that's off is still sent.** Its fixed contents, and every value that's bound in it, are in the submitted bytes for anyone who has them to read. To keep a secret out, such as a result under embargo, make it a hole and leave it unbound, or clear it before you submit.

## Clearing
To use a graphic again, clear the values that have to be typed afresh, and keep the rest.

```stet
import tv/patchblock { color, record, rgb, text }

fn main() {
  var caption = record((edit r) => r.text(0, 30, 24, color("ink"), text("guest", 16)))
  caption.bind_all([("guest", :text("Zoë")), ("ink", :color(rgb(0xffffff)))])

  caption.clear("guest")
  Console.print("yet to be typed: {caption.unfilled().join(", ")}")  // That's just the guest.

  caption.bind("guest", :text("Al"))
  for command in patchblock.replay(caption.submit()) { Console.print("{command}") }
}
```

| Call | What it does |
|-|-|
| `block.clear(name)` | Makes the parameter unfilled again, and returns how many holes it has, or 0 if it had no value. It fails with `:unknown(name)`. |
| `block.clear_slot(slot)` | Clears without a lookup. It refuses another block's slot, as `bind_slot` does. |

A cleared parameter keeps its limits, its place in the list and its slot. Binding it again counts all of its holes, even with the value that it had before.

A clearing only visits the parameter's holes and the sections around them. At worst its time is in step with the block's size, however deep the block is.

## Saving, loading and listing
One program can design a graphic, and another can play it out. Files are your job.

```stet
import io
import tv/patchblock { Block, Unloadable, color, load, number, record }

fn design() {
  bar = record((edit r) => r.rect(0, 0, number("share").times(3), 8, color("kit")))
  io.save("bar.block", bar.save())
}

// Loads the latest design, and gives it the values that are on air.
fn take_over(on_air: Block) -> Block {
  var revised = load(io.read("bar.block")) catch Unloadable(reason) {
    Log.line("keeping the old design: {reason}")
    return on_air
  }

  for wanted in revised.list() {
    Console.print("{wanted.name} is a {wanted.kind}: {wanted.limits}")
    if on_air.has(wanted.name) and on_air.listing(wanted.name).value() is some(value) {
      revised.bind(wanted.name, value)  // This fails if the value no longer fits.
    }
  }

  revised
}
```

| Call | What it does |
|-|-|
| `block.save()` | Returns the bytes of any block, filled or not. They depend only on the recording and the present values, and `replay` refuses them. |
| `load(bytes)` | Returns a block that behaves as the saved one did, and takes its slots. It fails with an `Unloadable`: `:not_a_saved_block`, `:unknown_version(n)` or `:damaged`. |
| `block.list()` | Returns a `Listing` for each parameter, in the order of their first holes. |
| `block.listing(name)` | Returns one of them, or fails with `:unknown(name)`. |

A `Listing` has the full `name`, the `kind` and the `limits`. Those are `:range(r)` for a number, from `r.low` to `r.high`, `:max_bytes(n)` for a text, and `:unlimited` for a color or a flag. Its `value()` is the one that was bound, or none.

FORMAT.md describes the saved bytes. They have a checksum, and their contents are checked as well, in case a faulty tool wrote them, though that can't notice every slip. Later releases will load what this one saves.

## Speed
These are from one core of a shared x86-64 machine.

bench/election.stet is the load that the package is tuned for: a block of 396 KB and 9,754 parameters, with 26 pages of 25 rows. Recording it and filling it by name takes 0.55 ms. A frame takes 1.3 µs, to bind 101 numbers by slot and a batch of seven values by name, and to replay 480 commands, which is most of that time. A program that does just that needs 2 MB.

Filled, that board is saved as 906 KB in 0.6 ms, loaded in 1.8 ms, and listed in 0.2 ms. The loaded one's frames take about as long as the original's. Loading's time and memory grow in step with the bytes. On the costliest contents that were tried, it took 20 ms for each MB, and 18 times their size in memory.

Three things make a block cheaper:
- A number with just one hole binds fastest, in about 3 ns by slot. So place a row with one `offset`, and not by giving each command the same `y`.
- A formula without `modulo`, and without `times` after `over`, usually takes one multiplication.
- Copies of a nested block share their names and holes, and need about 32 bytes for each parameter. Two different blocks that have the same names lose that if they're nested by turns, and then take about four times the memory. A loaded block has each name in full.

bench/main.stet times a leaderboard with four records in each row, whose position has four holes.

| | 20 rows (3 KB) | 100,000 rows (16 MB) |
|-|-:|-:|
| Record and nest it, once | 10 µs | 0.1 s |
| Bind one row's position, by slot | 9 ns | 9 ns |
| The same, by name | 20 ns | 20 ns |
| Switch a section and submit | 7 ns | 7 ns |
| Clear one row's name and bind it again, by slot | 24 ns | 24 ns |
| Bind one width that every row shares | 22 ns | 0.13 ms |
| Bind every row's position | 0.2 µs | 1 ms |
| Record it afresh with fixed values, to compare | 1.1 µs | 4 ms |
| Replay it | 0.1 µs | 0.5 ms |

Names are looked up by a hash with fixed keys, so someone who can choose a block's parameter names can make it slow. Slots are told apart by such hashes too, so that person could also make a block take another's slot, which then binds the wrong parameter or panics. That goes for the names in a loaded block too.

## What's proved
These rules are about a block's bytes, and hold for recorded and loaded blocks alike. They leave out three things, which are only tested:
- that the bytes decode to the commands that a fresh recording would give;
- that loading gives a block the formulas, limits and values that were saved;
- that calls finish without a panic, except where a rule below says so.

Binding, by `bind` or `bind_slot`:
- Afterward, each of the parameter's holes holds the new value: the low 32 bits of its formula's answer, the color, the text, or the marker that switches its section on or off. It stays so while other parameters are bound.
- No byte outside those holes changes, and nor does any other parameter. The count that's returned is the number of those holes.
- Binding the value that a parameter already has changes nothing at all, and returns 0.
- A text stays inside its own room, and the rest of the room is zeros.
- `bind` refuses a value exactly if the name is unknown, the kind is wrong, or the value is outside the parameter's limits. So does `bind_slot`, with a slot from that block. A value that's refused changes nothing.
- Writing a value into its holes never allocates. The proof doesn't cover the rest of the call, such as finding the parameter or refusing the value.

Clearing, by `clear` or `clear_slot`:
- Afterward the parameter has no value. If it had one, its holes are erased and its sections are switched off, and the count that's returned is the number of its holes. If it had none, nothing at all changes, and the count is 0.
- No byte outside those holes changes, and nor does any other parameter's value, or any name, kind or limits.
- Whether or not you clear a parameter just before you bind it, `submit` gives the same bytes, or fails both ways.
- `clear` fails exactly if the name is unknown, and `clear_slot` never refuses a slot from that block. A call that fails changes nothing.

Batches and submitting:
- `bind_all` fails exactly if `bind` would refuse one of its values, and then changes nothing. Otherwise each parameter that it names has the last value given for it, and nothing else changes. Its count is the number of holes of the parameters whose values changed.
- `submit` fails exactly if an unfilled hole would be drawn, which means that every section around it is on. A section is on if its condition is bound and holds. The failure and `unfilled` name just the parameters that have such a hole. That the reader skips the same sections is only tested.

Recording and nesting:
- A hole is just where a fixed value for that field would be written.
- A recorded number's field takes exactly the values for which no step overflows and the answer fits in an i32. A parameter's limits are the values that all of its holes take, though a loaded block can bring narrower ones.
- Every hole is inside its block, and no two overlap.
- A nested copy has the block's own bytes, sections and holes, all moved by the same distance, under the names that the prefix and the renames give.
- An offset, a clip or a section keeps the bytes and the holes of all that's recorded inside it.
- In the finished block, holes belong to the same parameter exactly if they have the same name. No hole is lost or made up, and every parameter can be found by its name.
- A recorder's method that fails adds nothing.

Listing:
- `list` has each parameter once, with its full name and the value that it has, or none if it's unfilled. `listing` says the same of one, and fails exactly if the name is unknown.
- `bind` accepts a value exactly if it has the listed kind and is within the listed limits.
- Binding a listed value back is accepted, and rewrites nothing.

Saving and loading:
- Saved bytes are refused if they're cut at any length, if any bytes are added at the end, or if any one byte is changed.
- The reader fails on saved bytes before it gives a command.
- In whatever loads, the names all differ, every hole is inside the block, and no two overlap.
- Within a loaded number's limits, a formula that's saved as steps never overflows, and if it's a field's, its answer fits in an i32.
- A field's formula that only adds and multiplies is saved as just a 32-bit factor and addend. All that's proved of it is that the field gets the low 32 bits of the answer, and changes by the same amount from each value within the limits to the next. So if a faulty tool wrote it, all of those values may have wrapped around. FORMAT.md has an example.
- No bytes cause a panic in checking the checksum and the records, or in reading a parameter's name, limits and holes. For the rest of loading, that's only tested.

Reading:
- No bytes can make the reader panic or loop forever, and `replay` doesn't allocate.

The claims describe parameters by the plain model in plans.stet, and most lemmas are in proofs/. The rules about several calls are in proved.stet.

## What's only tested
The proofs stop at the bytes. That those decode to the commands of a fresh recording is tested, as are the format itself and the order of each command's fields. So are:
- that a good recording is accepted, and which mistake a bad one fails with;
- that a recording is refused if two different prefixes make the same name. tests/prefixes.tests tries that on random recordings whose names often meet;
- that `rect`, `offset`, `record` and the like hand their operands, and what their closures draw, to the proved code;
- that a nested block's values reach the right parameters, that a new block has no other values, and that clashing ones are refused. Taking just those values from the nested block is proved, and so is that setting one never replaces another;
- that `plus`, `is_at_most` and the like build the formula or the condition that they say, and that a color or a flag is turned into the right number;
- what a refusal says, and which reason loading gives;
- that the list is in the order of the first holes;
- that saved bytes load, that the block then behaves as the original and is saved as the same bytes, and that those don't depend on earlier values;
- that loading never hangs, and that whatever loads can be bound and cleared without a panic, and submits bytes that decode. Its memory was only measured by hand;
- how long a clearing or a binding takes. test/deep.stet times them against loading, on deep blocks of many shapes;
- that a slot from a block with other names works just if its own name is in the same position. tests/slots.tests tries that on names that are made of the same pieces.

tests/model.tests builds random scenes with nested blocks and sections, every condition, and holes in every field of every command. After each binding or clearing, it compares the commands with a fresh recording's, and the refusals, counts and unfilled names with a plain version's.

patchblock.tests has a second plain version, and compares every byte, every refusal, and which mistake a recording fails with. It mixes fixed values and holes in each command, and covers `bind_all`, clearing, slots, long names, large numbers and clashes between nested blocks. Both save and load their blocks along the way. wire.tests compares the reader with a plain one on damaged bytes, and test/large.stet tries 100,000 rows and 1,000 levels of nesting, and loads and clears 300,000 levels of sections.

tests/faults.tests loads wrong contents that have correct checksums, and tests/sample.tests loads a block that version 1 saved.

## What's checked as it runs
Inside the recorder, the loader and the patcher, an index or a sum that the compiler can't show to be safe is checked. So are a divisor, which must be positive, a text's room, which can't be negative, the order of `clamp`'s limits and `rgb`'s range, where a mistake is a panic. Clearing checks that each section that it passes has a condition.
