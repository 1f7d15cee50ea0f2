// Records drawing commands into a reusable block of bytes with named holes, so that each replay
// changes only a few values in place.

pub module

import ./block
import ./envelope
import ./formula
import ./holes
import ./loading
import ./operands
import ./recorder
import ./wire

pub type Positive = formula.Positive

// Recording.
pub type Recorder = recorder.Recorder
pub type Formula = operands.Formula
pub type ColorHole = operands.ColorHole
pub type TextHole = operands.TextHole
pub type Condition = operands.Condition
pub type Mistake = recorder.Mistake

// Binding and submitting.
pub type Block = block.Block
pub type Value = block.Value
pub type Slot = block.Slot
pub type Kind = holes.Kind
pub type Range = formula.Range
pub type Refusal = block.Refusal
pub type Unfilled = block.Unfilled

// Listing and loading.
pub type Listing = block.Listing
pub type Limits = block.Limits
pub type Unloadable = envelope.Unloadable

// Reading.
pub type Align = wire.Align
pub type Area = wire.Area
pub type Color = wire.Color
pub type Command = wire.Command
pub type Damaged = wire.Damaged
pub type Pen = wire.Pen
pub type Reader = wire.Reader

// Makes a block from the commands that draw records.
pub fn record<E>(draw: fn(edit Recorder) fails Mistake | E) -> Block fails Mistake | E {
  Block(recorder.recorded(draw))
}

// Makes a block from the bytes that `Block.save` gave.
pub fn load(bytes: [u8]) -> Block fails Unloadable { loading.load(bytes) }

// A hole for a number. Its methods add steps, as in `number("share").times(400).over(100)`.
pub fn number(name: Str) -> Formula { Formula { name } }

// A hole for a color.
pub fn color(name: Str) -> ColorHole { ColorHole { name } }

// A hole for a text. The block keeps room for max_bytes of UTF-8, and refuses a longer one.
pub fn text(name: Str, max_bytes: Size) -> TextHole { TextHole { name, max_bytes } }

// A condition that holds while a flag is true.
pub fn flag(name: Str) -> Condition {
  Condition { name, kind: :flag, test: formula.Test { range: formula.only_true } }
}

// Returns an opaque color from 0xRRGGBB.
pub fn rgb(bits: u32) -> Color {
  require bits <= 0xff_ffff

  Color { rgba: (bits << 8) | 0xff }
}

// Returns the commands of a submitted block, for a `for` loop, without allocating. If the bytes are
// damaged, the loop fails when it gets to the damage.
pub fn replay(bytes: [u8]) -> Reader { Reader(bytes) }

// Returns all the commands of a submitted block, or fails if any of them is damaged.
pub fn decode(bytes: [u8]) -> List<Command> fails Damaged { replay(bytes).list() }

// Returns the text that a `digits` command stands for.
pub fn spell_digits(value: i32, min_digits: u8) -> Text { wire.spell_digits(value, min_digits) }
