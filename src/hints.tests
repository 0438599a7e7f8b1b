test "a grid has one to three sizes" {
  (text, cells) = each(("7", 7), ("96x48", 4608), ("96x48x19", 87_552))
  grid = Grid.read(text) else panic("it's a grid")
  expect grid.cells == cells
  expect grid.text() == text
}

test "malformed, empty and overflowing grids are refused" {
  expect Grid.read(each("", "x", "4x", "0x4", "-4x4", "2x2x2x2", "9999999999x9999999999")) is none
}

expect Range.read("wind_u=-1.5e2..150")
  == Range { name: "wind_u", interval: Interval { low: -150.0, high: 150.0 } }

expect Range.read("mask=1..1")?.text() == "mask=1..1"

test "malformed and backward ranges are refused" {
  expect Range.read(each("1..2", "=1..2", "2m=1..2", "a b=1..2", "t=1", "t=2..1")) is none
  expect Range.read(each("t=0...5", "t=nan..1", "t=0..inf", "t=0..1e999")) is none
}
