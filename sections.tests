import ./patchblock { Block, Condition, Mistake, Unfilled, decode, flag, number, record }

// Each image's id says where it was recorded.
fn card() -> Block {
  record((edit r) => {
    r.image(0, 0, 0, 0, 1)
    r.section(flag("outer"), (edit outer) => {
      outer.image(0, 0, 0, 0, 2)
      outer.section(flag("inner"), (edit inner) => inner.image(0, 0, 0, 0, number("id")))
    })

    r.image(0, 0, 0, 0, 4)
  })
}

fn drawn(block: Block) -> List<Int> {
  decode(block.submit())
    .filter_map(command => if command is :image(_, id) { Int(id) } else { none })
}

test "a section is drawn only if it and the one around it are on" {
  var block = card()
  block.bind("id", :number(3))
  block.bind("inner", :flag(true))
  block.bind("outer", :flag(false))
  expect drawn(block) == [1, 4]
  expect block.bind("outer", :flag(true)) == 1
  expect drawn(block) == [1, 2, 3, 4]
  block.bind("inner", :flag(false))
  expect drawn(block) == [1, 2, 4]
}

test "an unfilled hole only matters while it would be drawn" {
  var block = card()
  expect block.submit() fails Unfilled { names: ["outer"] }
  block.bind("outer", :flag(false))
  expect drawn(block) == [1, 4]
  block.bind("outer", :flag(true))
  expect block.submit() fails Unfilled { names: ["inner"] }
  block.bind("inner", :flag(true))
  expect block.submit() fails Unfilled { names: ["id"] }
  block.bind("outer", :flag(false))
  expect drawn(block) == [1, 4]

  // A hole that's filled while it's hidden is ready when it's shown.
  block.bind("id", :number(3))
  block.bind("outer", :flag(true))
  expect drawn(block) == [1, 2, 3, 4]
}

fn shown_for(condition: Condition) -> List<Int> {
  var block = record((edit r) => r.section(condition, (edit s) => s.image(0, 0, 0, 0, number("n"))))
  var shown = List<Int>()
  for n in -1..4 {
    block.bind("n", :number(n))
    shown.append(drawn(block))
  }

  shown
}

test "a number can switch a section" {
  expect shown_for(number("n").is_at_least(2)) == [2, 3]
  expect shown_for(number("n").is_at_most(0)) == [-1, 0]
  expect shown_for(number("n").modulo(2).is_exactly(1)) == [-1, 1, 3]
  expect shown_for(number("n").is_exactly(1).negated()) == [-1, 0, 2, 3]
}

test "a condition can't overflow either" {
  var block = record((edit r) => r.section(number("n").plus(1).is_at_least(0), (edit _) => {}))
  expect block.bind("n", :number(Int.max_value())) fails :out_of_range("n", _)

  hopeless = number("n").clamp(2, 3).times(Int.max_value()).is_at_least(0)
  expect record((edit r) => r.section(hopeless, (edit _) => {})) fails Mistake.overflowing("n")
}

test "a cleared hole matters by the switches that were made while every hole was filled" {
  var block = card()
  block.bind_all([("outer", :flag(each(true, false))), ("inner", :flag(each(true, false)))])
  block.bind("id", :number(3))
  (outer, inner) = (each(true, false), each(true, false))
  block.bind_all([("outer", :flag(outer)), ("inner", :flag(inner))])
  block.clear("id")
  if outer and inner {
    expect block.submit() fails Unfilled { names: ["id"] }
  } else {
    expect drawn(block) == if outer { [1, 2, 4] } else { [1, 4] }
  }

  block.bind("inner", :flag(true))
  expect block.unfilled().is_empty() == not outer
  block.bind("outer", :flag(true))
  expect block.submit() fails Unfilled { names: ["id"] }
}

test "a cleared condition is missing, and hides the holes in its section" {
  var block = card()
  block.bind_all([("outer", :flag(true)), ("inner", :flag(true))])
  block.clear("inner")
  expect block.submit() fails Unfilled { names: ["inner"] }
  block.clear("outer")
  expect block.submit() fails Unfilled { names: ["outer"] }
  block.bind("outer", :flag(false))
  expect drawn(block) == [1, 4]
}

test "one flag switches some sections on and others off, around unfilled holes" {
  var block = record((edit r) => r.section(flag("show"), (edit shown) => {
    for _ in 0..2 {
      shown.section(flag("live"), (edit live) => {
        live.section(flag("live").negated(), (edit s) => s.image(0, 0, 0, 0, number("id")))
      })
    }

    shown.section(flag("live"), (edit live) => live.image(0, 0, 0, 0, number("badge")))
  }))

  expect block.bind_all([("show", :flag(true)), ("live", :flag(false))]) == 6
  expect drawn(block).is_empty()
  expect block.bind("live", :flag(true)) == 5
  expect block.submit() fails Unfilled { names: ["badge"] }
  expect block.bind("badge", :number(7)) == 1
  expect drawn(block) == [7]
  expect block.clear("live") == 5
  expect block.submit() fails Unfilled { names: ["live"] }
}
