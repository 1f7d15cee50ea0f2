# patchblock
This package is for on-screen graphics, such as scores, clocks and captions, that draw the same commands in every frame with different values. You record the commands once, into a block of bytes with named holes. For each frame you bind the values that changed, which rewrites only their holes, and then submit the bytes. Drawing the commands is your renderer's job.

Add it to a project with `stet add PATH tv/patchblock`, where PATH is this folder. Then save this program as src/main.stet, and run it with `stet run src/main.stet`.

```stet
import tv/patchblock { flag, number, record, rgb, text }

fn main() {
  white = rgb(0xffffff)
  team = record((edit r) => {
    r.text(0, 30, 24, white, text("name", 16))
    r.digits(200, 30, 24, white, number("goals"))
    r.rect(0, 40, number("possession").times(2), 6, white)
  })

  var board = record((edit r) => {
    r.nest(team, "home.")
    r.section(flag("show_away"), (edit shown) => {
      shown.offset(0, 50, (edit below) => below.nest(team, "away."))
    })
  })

  // The away team's holes can stay empty while its section is off.
  board.bind_all([
    ("home.name", :text("Riverside")),
    ("home.goals", :number(0)),
    ("home.possession", :number(55)),
    ("show_away", :flag(false)),
  ])

  board.bind("home.goals", :number(1))  // This rewrites four bytes.
  for command in patchblock.replay(board.submit()) { Console.print("{command}") }
}
```

demo/main.stet is a longer example with a small renderer. Build it with `stet build demo/main.stet -o tmp/demo`, and `tmp/demo > frames.svg` draws three frames of a match.

## Recording
A `Recorder` has the commands `rect`, `image`, `text` and `digits`. `offset`, `clip` and `section` go around others. A position, size, color, id, number or text can be a fixed value or a hole.

| Hole | Its value | Notes |
|-|-|-|
| `number("x")` | `:number(n)` | Add steps with `plus`, `times`, `over`, `modulo` and `clamp`. The answer has to fit in an i32. |
| `color("kit")` | `:color(c)` | |
| `text("name", 16)` | `:text(s)` | The block keeps room for 16 bytes of UTF-8. |
| `flag("on")` | `:flag(b)` | This is a section's condition. So is a number's `is_at_least`, `is_at_most` or `is_exactly`, and any of them can be `negated`. |

`r.nest(block, "home.", [("size", "font_size")])` copies a block in, with any values that it has. Here its `size` becomes `font_size`, and its other names get the prefix. Holes with the same name are one parameter.

**A prefix brings no separator, so end it with one of your own.** Otherwise two copies can get the same name by accident, as `seat1` with `11.votes` and `seat11` with `1.votes` do. If two nested parameters get the same full name from two different prefixes, and neither prefix is empty, `record` fails with `:clashing_prefixes(name)`.
- That covers all that one recording nests, also inside offsets, clips and sections, whatever else has the name.
- Only the prefixes given in that recording count. A recorded or loaded block's names are taken whole.
- To share a parameter on purpose, use the same prefix, an empty prefix or a rename, or record a hole of that name directly.

## Binding and replaying
| Call | What it does |
|-|-|
| `block.bind(name, value)` | Patches the parameter's holes, and returns how many it rewrote. It fails if the value doesn't fit them all. |
| `block.bind_all(pairs)` | Binds all of the values, or none. |
| `block.bind_slot(slot, value)` | Binds without a lookup. Get the slot once, from `block.slot(name)`. Another block refuses it, unless that has the same name in the same position. |
| `block.submit()` | Lends the bytes. It fails, with the names in `block.unfilled()`, if a hole that would be drawn has no value. |
| `replay(bytes)`, `decode(bytes)` | Give the commands, one at a time or as a list. |
| `spell_digits(value, min_digits)` | Gives the text that a `digits` command stands for. |

The submitted bytes are records aligned to 8, described at the top of wire.stet. A block must be smaller than 4 GiB. **Submitted bytes have no checksum,** so damage that leaves valid records isn't noticed.

**All of a section that's off is still sent.** Its fixed contents, and every value that's bound in it, are in the submitted bytes for anyone who has them to read. To keep a secret out, such as a result under embargo, make it a hole and leave it unbound, or clear it by its own name before you submit. Clearing its section's flag doesn't erase it.

**Parameter names are trusted,** in a loaded block too. They're hashed with fixed keys, so someone who can choose them can make a block slow, or make it take another block's slot, which then binds the wrong parameter or panics.

## Clearing
To use a graphic again, clear the values that have to be typed afresh, and keep the rest.

```stet
import tv/patchblock { color, record, rgb, text }

fn main() {
  var caption = record((edit r) => r.text(0, 30, 24, color("ink"), text("guest", 16)))
  caption.bind_all([("guest", :text("Zoë")), ("ink", :color(rgb(0xffffff)))])

  caption.clear("guest")
  Console.print("yet to be typed: {caption.unfilled().join(", ")}")  // That's just the guest.

  caption.bind("guest", :text("Al"))
  for command in patchblock.replay(caption.submit()) { Console.print("{command}") }
}
```

`block.clear(name)` returns how many holes the parameter has, including those in sections that are off, or 0 if it had no value. It fails with `:unknown(name)`. `block.clear_slot(slot)` does the same without a lookup. A cleared parameter keeps its limits, its place in the list and its slot, and binding it again counts all of its holes.

## Saving, loading and listing
One program can design a graphic, and another can play it out. Files are your job. This example uses one, so if your project limits what it may access, run `stet needs src/main.stet --fix` first.

```stet
import io
import tv/patchblock { Block, Unloadable, color, load, number, record, rgb }

fn bar(scale: Int) -> Block {
  record((edit r) => r.rect(0, 0, number("share").times(scale), 8, color("kit")))
}

// Loads the latest design, and gives it the values that are on air.
fn take_over(on_air: Block) -> Block {
  var revised = load(io.read("bar.block")) catch Unloadable(reason) {
    Log.line("keeping the old design: {reason}")
    return on_air
  }

  for wanted in revised.list() {
    Console.print("{wanted.name} is a {wanted.kind}: {wanted.limits}")
    if on_air.has(wanted.name) and on_air.listing(wanted.name).value() is some(value) {
      revised.bind(wanted.name, value)  // This fails if the value no longer fits.
    }
  }

  revised
}

fn main() {
  var on_air = bar(2)
  on_air.bind_all([("share", :number(55)), ("kit", :color(rgb(0xff0000)))])

  io.save("bar.block", bar(3).save())  // A designer saves a longer bar.
  on_air = take_over(on_air)
  for command in patchblock.replay(on_air.submit()) { Console.print("{command}") }
}
```

| Call | What it does |
|-|-|
| `block.save()` | Returns the bytes of any block, filled or not. They depend only on the recording and the present values, and `replay` refuses them. |
| `load(bytes)` | Returns a block that behaves as the saved one did, and takes its slots. It fails with an `Unloadable`: `:not_a_saved_block`, `:unknown_version(n)` or `:damaged`. |
| `block.list()` | Returns a `Listing` for each parameter, in the order of their first holes. |
| `block.listing(name)` | Returns one of them, or fails with `:unknown(name)`. |

A `Listing` has the full `name`, the `kind` and the `limits`. Those are `:range(r)` for a number, from `r.low` to `r.high`, `:max_bytes(n)` for a text, and `:unlimited` for a color or a flag. Its `value()` is the one that was bound, or none.

FORMAT.md describes the saved bytes, which later releases will go on loading. They have a checksum, and their contents are checked too. **If another tool writes them, it has to check its own form 0 formulas,** which are those that only add and multiply. Loading can't notice one whose answers all wrap around.

## Speed
A block with nearly 10,000 parameters is recorded and filled in about half a millisecond. A frame that binds 100 of them and replays 480 commands takes just over a microsecond. bench/README.md has more timings, and ways to make a block cheaper.

## What's proved
SPEC.md makes three promises.

1. **A patched block decodes to the commands of a fresh recording.** This is proved as far as the bytes. A hole is just where a fixed value would be written, and once it's bound, it holds the color, the text, the marker that switches its section, or the low 32 bits of its formula's answer. That those bytes decode to a fresh recording's commands is only tested.
2. **Only the holes of a changed parameter are rewritten.** It's proved that binding changes no byte outside those holes, and no other parameter, and returns the number of holes. Binding the value that a parameter already has changes nothing, and returns 0. That the same bytes aren't needlessly written again is only tested.
3. **A block with an unfilled hole in an active section can't be submitted.** This is proved. `submit` fails exactly if there's an unfilled hole with every section around it on, which means that the section's condition is bound and holds. The failure and `unfilled` name just the parameters that have such a hole. That the reader skips the same sections is only tested.

The rules below are proved too. All of the proofs are about calls that return, and only rule out a panic where they say so.
- **Binding** refuses a value exactly if the name is unknown, the kind is wrong or the value is outside the limits, and then changes nothing. `bind_all` binds the last value given for each name, or none at all. A text stays inside its room, with zeros after it. Writing a value into its holes never allocates.
- **Clearing** takes the value away, erases and counts its holes, and switches its sections off. No other byte or value changes. Clearing a parameter just before you bind it makes no difference to what's submitted.
- **Recording** puts every hole inside the block, with no two overlapping and none lost or made up. Holes belong to one parameter exactly if they have the same name. A recorded number's field takes just the values for which no step overflows and the answer fits in an i32. A recorder's method that fails adds nothing.
- **Nesting** copies a block's bytes, sections and holes, under the names that the prefix and the renames give.
- **Listing** gives each parameter once, with its value, and with just the kind and the limits that `bind` accepts.
- **Loading** refuses saved bytes that are cut short, added to at the end, or changed in any one byte. In whatever loads, the names all differ, and the holes are inside the block and don't overlap. Within its limits, a formula that's saved as steps never overflows, and fits its field. Of a form 0 formula, it's only proved that its field changes evenly from each value to the next.
- **Reading** never panics or loops forever, whatever the bytes. `replay` doesn't allocate, and gives no command from saved bytes.

## What's only tested
Random recordings and calls are compared with two plain models, in tests/model.tests and patchblock.tests. Besides the gaps in the three promises, tests alone cover:
- that a good recording is accepted, that clashing prefixes or nested values are refused, and what each failure says;
- that `rect`, `plus`, `record` and the like hand the right operands, formulas and conditions to the proved code, and that a color or a flag becomes the right number;
- that a nested block's values reach the right parameters, and that a new block has no others;
- that the list is in the order of the first holes, and which other blocks take a slot;
- that saved bytes load, give a block that behaves as the original did, and don't depend on earlier values;
- that loading doesn't panic or hang, and that whatever loads can be bound, cleared and decoded;
- that clearing and binding stay quick in very deep blocks.

Some things are checked as the package runs, and a mistake there is a panic. A divisor must be positive, a text's room can't be negative, `clamp`'s limits must be in order, and `rgb` takes 24 bits. The package also checks its own indexes and sums, where they aren't proved safe.

## Working on the package
Run `stet test --scripts` for the tests, `stet test --coverage` for the code that they miss, and `stet prove` for the proofs. patchblock.stet has the public names, and block/ has a file for each job that's done on a block. The claims describe parameters by the plain model in plans.stet, and those about several calls are in proved.stet.
