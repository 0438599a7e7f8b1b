test "a grid has one to three sizes" {
  (text, cells) = each(("7", 7), ("96x48", 4608), ("96x48x19", 87_552))
  grid = Grid.read(text) else panic("it's a grid")
  expect grid.cells == cells
  expect grid.text() == text
}

test "malformed, empty and overflowing grids are refused" {
  expect Grid.read(each("", "x", "4x", "0x4", "-4x4", "2x2x2x2", "9999999999x9999999999")) is none
}

expect Range.read("wind_u=-1.5e2..150")
  == Range { name: "wind_u", interval: Interval { low: -150.0, high: 150.0 } }

expect Range.read("mask=1..1")?.text() == "mask=1..1"

test "malformed and backward ranges are refused" {
  expect Range.read(each("1..2", "=1..2", "2m=1..2", "a b=1..2", "t=1", "t=2..1")) is none
  expect Range.read(each("t=0...5", "t=nan..1", "t=0..inf", "t=0..1e999")) is none
}

fn widened_text(ends: Str, format: NumberFormat) -> Text {
  (Range.read("t={ends}") else panic("it's a range")).widened(format).interval.text()
}

test "ends move out to 32-bit numbers of the format's kind" {
  expect widened_text("-0.2..0.2", each(:ieee32, :ieee64))
    == "-0.20000000298023224..0.20000000298023224"
  expect widened_text("0.2..99999.99", each(:ibm32, :ibm64)) == "0.19999998807907104..100000"
}

test "an end stays if it's a 32-bit number, or too large or too small for one" {
  format = each(NumberFormat.all)
  ends = each("0..0", "-0.25..330", "1e+76..1e+308", "-1e-80..5e-324", "1e-80..1e-79")
  expect widened_text(ends, format) == ends
}

test "what's too large or too small depends on the kind" {
  ends = each("1e+39..1e+50", "-1e-46..1e-46", "1e-60..1e-50")
  expect widened_text(ends, each(:ieee32, :ieee64)) == ends
  expect widened_text(ends, each(:ibm32, :ibm64)) != ends
}

test "an end reaches the extreme number that's stored for it, but never zero or infinity" {
  expect widened_text("3.4028235e38..3.4028235e38", :ieee32)
    == "3.4028234663852886e+38..3.4028235e+38"
  expect widened_text("1e-45..1e-45", :ieee32) == "1e-45..1.401298464324817e-45"
  expect widened_text("7.2370055e75..7.2370055e75", :ibm32)
    == "7.2370051459731155e+75..7.2370055e+75"
}

test "a widened range holds any end, and what's stored for it" (format: NumberFormat, bits: u64) {
  end = F64.from_bits(bits)
  if not end.is_finite() { return }

  wide = Range { name: "t", interval: Interval { low: end, high: end } }.widened(format)
  expect wide.interval.has(end)
  if format.encode(end) is some(word) { expect wide.interval.has(format.decode(word).value) }
}
