// Times patching against recording afresh, on a leaderboard. Its argument is the number of rows.
import patchblock { Block, color, flag, number, record, rgb, text }

type Rows = Int where it >= 1

const white = rgb(0xffffff)
const drivers: List<Text> = ["Hamilton", "Verstappen", "Norris"]

fn row() -> Block {
  record((edit r) => {
    r.rect(0, number("y"), number("width"), 36, color("team"))
    r.text(10, number("y").plus(28), 24, white, text("name", 16))
    r.digits(300, number("y").plus(28), 24, white, number("lap_ms").over(1000), :right)
    r.section(flag("in_pit"), (edit s) => s.image(320, number("y"), 36, 36, 7))
  })
}

fn leaderboard(rows: Int) -> Block {
  var one = row()
  one.bind_all([("y", :number(0)), ("width", :number(360)), ("team", :color(white))])
  one.bind_all([("name", :text("")), ("lap_ms", :number(0)), ("in_pit", :flag(false))])
  record((edit r) => {
    for index in 0..rows { r.nest(one, "{index}.", [("width", "width")]) }
  })
}

fn fresh_leaderboard(rows: Int, frame: Int) -> Block {
  record((edit r) => {
    for index in 0..rows {
      y = index * 40 + frame
      r.rect(0, y, 360, 36, white)
      r.text(10, y + 28, 24, white, drivers[index % 3])
      r.digits(300, y + 28, 24, white, frame / 1000, :right)
    }
  })
}

// Prints the mean time of a call. The calls' results are added up so that none is optimized away.
fn time<E>(label: Str, calls: Int, work: fn(Int) -> Int fails E) fails E {
  var total = 0
  start = Clock.monotonic()
  for call in 0..calls { total += work(call) }
  nanoseconds = (Clock.monotonic() - start).float_seconds() * 1e9 / F64(calls)
  Console.print("{label.pad_end(28)}{nanoseconds.to_fixed(1).pad_start(14)} ns   (total {total})")
}

fn main() -> u8 {
  rows = Rows.of(if Env.args() is [count] { count.to_int() else 0 } else { 20 }) else {
    Log.line("usage: bench [ROWS]")
    return 2
  }

  passes = max(2_000_000 / rows, 3)
  calls = 10_000_000
  var board = leaderboard(rows)
  Console.print("{rows} rows, {board.submit().size} bytes")
  time("record with holes", max(passes / 20, 1), _ => leaderboard(rows).submit().size)
  time("record afresh", passes, frame => fresh_leaderboard(rows, frame).submit().size)

  y = board.slot("0.y")
  name = board.slot("0.name")
  in_pit = board.slot("0.in_pit")
  width = board.slot("width")
  every_y = List.filled_by(rows, index => board.slot("{index}.y"))
  time("bind a number by name", calls, frame => board.bind("0.y", :number(frame)))
  time("bind a number by slot", calls, frame => board.bind_slot(y, :number(frame)))
  time("bind a text by slot", calls, frame => board.bind_slot(name, :text(drivers[frame % 3])))
  time("switch a section, submit", calls, frame => {
    board.bind_slot(in_pit, :flag(frame % 2 == 0))
    board.submit().size
  })

  time("clear a text, bind it again", calls, frame => {
    board.clear_slot(name) + board.bind_slot(name, :text(drivers[frame % 3]))
  })

  time("resize every row at once", passes, frame => board.bind_slot(width, :number(frame)))
  time("move each row by itself", passes, frame => {
    every_y.sum(slot => board.bind_slot(slot, :number(frame)))
  })

  time("replay", passes, _ => {
    var sum = 0
    for command in patchblock.replay(board.submit()) {
      if command is :rect(area, _) { sum += area.width }
    }

    sum
  })

  0
}
