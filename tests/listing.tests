import patchblock { Range, number, record }
import ./cards { card, filled_card, red, white }

test "a card lists each parameter once, in the order of their first holes" {
  listed = card().list()
  expect listed.map(listing => listing.name) == ["name", "share", "kit", "more", "role"]
  expect listed.map(listing => listing.kind) == [:text, :number, :color, :flag, :text]
  expect listed.all(listing => listing.value() is none)
  expect listed.map(listing => listing.limits) == [
    :max_bytes(12),
    :range(Range { low: -1_073_741_824, high: 1_073_741_823 }),
    :unlimited,
    :unlimited,
    :max_bytes(20),
  ]
}

test "one parameter is listed by its name" {
  var block = filled_card()
  expect block.listing("name").value() == :text("Zoë")
  expect block.listing("share").value() == :number(55)
  expect block.listing("kit").value() == :color(red)
  expect block.listing("more").value() == :flag(false)
  expect block.listing("role").value() is none
  expect block.listing("score") fails :unknown("score")

  block.bind("role", :text(""))
  expect block.listing("role").value() == :text("")
}

test "a number's limits are those of all its holes and conditions" {
  var block = record((edit r) => {
    r.digits(0, 0, 12, white, number("n").plus(-0x7fff_ffff))
    r.section(number("n").times(1 << 60).is_at_least(0), (edit _s) => {})
  })

  expect block.listing("n").limits == :range(Range { low: -1, high: 7 })
  expect block.bind("n", :number(each(-1, 7))) == 2
  expect block.bind("n", :number(each(-2, 8))) fails :out_of_range("n", _)
}

test "binding the listed values back rewrites nothing" {
  var block = filled_card()
  for listed in block.list() {
    if listed.value() is some(value) { expect block.bind(listed.name, value) == 0 }
  }
}
