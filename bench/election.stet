// Times an election night's graphics, which is the load that the package is tuned for. Its
// arguments are how many times to record and fill the block, and how many frames to run. It's
// saved, loaded and listed as many times as it's recorded, and the loaded one runs the frames
// again. It prints checksums, and logs its times.
import patchblock { Area, Block, Color, Pen, Slot, color, flag, number, record, rgb, text }
import random { Rng }

const pages = 26
const rows = 25
const candidates = 3
const frames_per_page = 600

const white = rgb(0xffffff)
const navy = rgb(0x101c36)
const gold = rgb(0xffc933)
const parties = [rgb(0xe4003b), rgb(0x0087dc), rgb(0xfaa61a), rgb(0x02a95b)]

const given_names: List<Text> = [
  "Ann", "Mohammed", "Siân", "Christopher", "Priya", "Tom", "Zoë", "Margaret", "Oliver", "Jo",
]

const surnames: List<Text> = [
  "Li", "Smith", "Ó Súilleabháin", "Featherstonehaugh", "Patel", "Okafor", "Wiśniewska", "Jones",
  "Campbell-Bannerman", "MacDonald", "Brown", "Williams", "Khan",
]

const places: List<Text> = [
  "Bath",
  "Ynys Môn",
  "Birmingham Ladywood",
  "Leeds North West",
  "Hove",
  "Cities of London",
  "Inverness, Skye and West Ross",
  "York Outer",
  "Glasgow East",
  "Stoke-on-Trent Central",
  "Wells",
]

fn candidate() -> Block {
  record((edit r) => {
    r.rect(0, 4, number("share").clamp(0, 1000).times(360).over(1000), 28, color("party"))
    r.text(8, 26, number("size"), white, text("name", 32))
    r.digits(400, 26, number("size"), white, number("votes"), :right)
  })
}

fn seat_row() -> Block {
  one = candidate()
  record((edit r) => r.offset(0, number("y"), (edit row) => {
    row.text(20, 26, number("size"), white, text("name", 32))
    row.section(flag("declared"), (edit declared) => declared.rect(0, 0, 12, 36, gold))
    for index in 0..candidates {
      row.offset(500 + 440 * index, 0, (edit column) => {
        column.nest(one, "candidate{index}.", [("size", "size")])
      })
    }
  }))
}

fn page() -> Block {
  row = seat_row()
  record((edit r) => {
    for index in 0..rows { r.nest(row, "seat{index}.", [("size", "size")]) }
  })
}

fn graphics() -> Block {
  one = page()
  record((edit r) => {
    r.rect(0, 0, 1920, 1080, navy)
    r.digits(1780, 40, 32, white, number("frame").over(3600).modulo(60), :right, min_digits: 2)
    r.text(1790, 40, 32, white, ":", :center)
    r.digits(1800, 40, 32, white, number("frame").over(60).modulo(60), min_digits: 2)
    for index in 0..pages {
      r.section(number("page").is_exactly(index), (edit shown) => {
        shown.nest(one, "page{index}.", [("size", "font_size")])
      })
    }

    r.clip(40, 1030, 1840, 50, (edit ticker) => {
      x = number("frame").modulo(frames_per_page).times(-8).plus(1920)
      ticker.text(x, 1066, number("font_size"), white, text("ticker", 200))
    })
  })
}

// The names of one row's parameters.
data SeatNames { y: Text, name: Text, declared: Text, candidates: List<CandidateNames> }
data CandidateNames { share: Text, party: Text, name: Text, votes: Text }

fn seat_names(seat: Int) -> SeatNames {
  prefix = "page{seat / rows}.seat{seat % rows}."
  SeatNames {
    y: "{prefix}y",
    name: "{prefix}name",
    declared: "{prefix}declared",
    candidates: List.filled_by(candidates, index => CandidateNames {
      share: "{prefix}candidate{index}.share",
      party: "{prefix}candidate{index}.party",
      name: "{prefix}candidate{index}.name",
      votes: "{prefix}candidate{index}.votes",
    }),
  }
}

fn headline(count: Int, people: [Text]) -> Text {
  winner = people[count % people.size]
  place = places[count % places.size]
  "{winner} holds {place}  •  Turnout is {50 + count % 30}% so far  •  {count % 650} of 650 seats "
    + "have declared  •  More results as they come"
}

fn filled_graphics(seats: [SeatNames], people: [Text]) -> Block {
  var block = graphics()
  block.bind("frame", :number(0))
  block.bind("page", :number(0))
  block.bind("font_size", :number(22))
  block.bind("ticker", :text("Polls have closed"))
  for at, seat in seats {
    block.bind(seat.y, :number(60 + at % rows * 38))
    block.bind(seat.name, :text(places[at % places.size]))
    block.bind(seat.declared, :flag(false))
    for index, names in seat.candidates {
      block.bind(names.share, :number(0))
      block.bind(names.party, :color(parties[(at + index) % parties.size]))
      block.bind(names.name, :text(people[(at * candidates + index) % people.size]))
      block.bind(names.votes, :number(0))
    }
  }

  block
}

// A position or a share, which moves in about half of the frames.
data Moving { slot: Slot, value: Int }

fn moving_values(block: Block, seats: [SeatNames]) -> (List<Moving>, List<Moving>) {
  var positions = List<Moving>(), shares = List<Moving>()
  for at, seat in seats {
    positions.push(Moving { slot: block.slot(seat.y), value: 60 + at % rows * 38 })
    for names in seat.candidates {
      shares.push(Moving { slot: block.slot(names.share), value: shares.size * 37 % 1024 })
    }
  }

  (positions, shares)
}

fn animate(edit block: Block, edit values: [Moving], edit rng: Rng) -> Int {
  var rewritten = 0, coins = 0
  for index, edit moving in values {
    if index % 32 == 0 { coins = rng.below(1 << 32) }
    moving.value = (moving.value + (coins & 1)) & 1023
    coins >>= 1
    rewritten += block.bind_slot(moving.slot, :number(moving.value))
  }

  rewritten
}

fn report_result(edit block: Block, seat: SeatNames, people: [Text], edit rng: Rng) -> Int {
  [first, second, third] = seat.candidates else panic("a seat has three candidates")
  votes = rng.below(40_000)
  person = rng.below(people.size - 2)
  block.bind_all([
    (first.votes, :number(votes)),
    (second.votes, :number(votes / 2)),
    (third.votes, :number(votes / 5)),
    (first.name, :text(people[person])),
    (second.name, :text(people[person + 1])),
    (third.name, :text(people[person + 2])),
    (seat.declared, :flag(votes % 2 == 0)),
  ])
}

// Stands in for a renderer, by adding up every field of every command.
fn render(bytes: [u8]) -> Int {
  var sum = 0
  for command in patchblock.replay(bytes) {
    sum = sum +% match command {
      :rect(area, fill) => area_sum(area) + fill.rgba
      :image(area, id) => area_sum(area) + id
      :text(pen, words) => pen_sum(pen) + words.size + (words.get(0) else 0)
      :digits(pen, value, min_digits) => pen_sum(pen) + value + min_digits
      :push_offset(x, y) => Int(x) + y
      :push_clip(area) => area_sum(area)
      :pop => 1
    }
  }

  sum
}

fn area_sum(area: Area) -> Int { Int(area.x) + area.y + area.width + area.height }

fn pen_sum(pen: Pen) -> Int {
  Int(pen.x) + pen.y + pen.size + pen.color.rgba + Int(pen.align)
}

fn run_frames(edit block: Block, frames: Int, seats: [SeatNames], people: [Text]) {
  start = Clock.monotonic()
  frame_slot = block.slot("frame")
  var (positions, shares) = moving_values(block, seats)
  var rng = random.new(2027), rewritten = 0, checksum = 0
  for frame in 0..frames {
    shown = frame / frames_per_page % pages
    if frame % frames_per_page == 0 {
      rewritten += block.bind("page", :number(shown))
      rewritten += block.bind("ticker", :text(headline(frame / frames_per_page, people)))
    }

    rewritten += block.bind_slot(frame_slot, :number(frame))
    rewritten += animate(edit block, edit positions.chunk(shown, rows), edit rng)
    rewritten += animate(edit block, edit shares.chunk(shown, rows * candidates), edit rng)
    rewritten += report_result(edit block, seats[rng.below(seats.size)], people, edit rng)
    checksum = checksum *% 31 +% render(block.submit())
  }

  Console.print("{frames} frames rewrote {rewritten} holes, and drew {checksum}")
  Log.line("the frames took {(Clock.monotonic() - start).ms()} ms")
}

fn saved_and_loaded(block: Block, times: Int) -> Block {
  start = Clock.monotonic()
  var saved = block.save()
  for _ in 1..times { saved = block.save() }

  loading = Clock.monotonic()
  var loaded = patchblock.load(saved)
  for _ in 1..times { loaded = patchblock.load(saved) }

  listing = Clock.monotonic()
  var listed = 0
  for _ in 0..times { listed += loaded.list().size }

  end = Clock.monotonic()
  Console.print("it's saved as {saved.size} bytes, and its lists had {listed} parameters")
  Log.line("saving took {(loading - start).ms()} ms")
  Log.line("loading took {(listing - loading).ms()} ms")
  Log.line("listing took {(end - listing).ms()} ms")
  loaded
}

fn main() -> u8 {
  (recordings, frames) = match Env.args() {
    [] => (200, 1_000_000)
    [a, b] if a.to_int() is some(recordings) and b.to_int() is some(frames) => (recordings, frames)
    else => {
      Log.line("usage: election [RECORDINGS FRAMES]")
      return 2
    }
  }

  seats = List.filled_by(pages * rows, seat_names)
  people = surnames.flat_map(surname => given_names.map(given => "{given} {surname}"))

  start = Clock.monotonic()
  var drawn = 0
  for _ in 1..recordings { drawn += render(filled_graphics(seats, people).submit()) }
  var block = filled_graphics(seats, people)
  Console.print("a block of {block.submit().size} bytes, whose recordings drew {drawn}")
  Log.line("recording and filling took {(Clock.monotonic() - start).ms()} ms")

  var loaded = saved_and_loaded(block, recordings)
  run_frames(edit block, frames, seats, people)
  run_frames(edit loaded, frames, seats, people)
  0
}
