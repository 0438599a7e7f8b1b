import ./helpers { code_of, wide_ranges_of }

fn cell_of(format: NumberFormat, word: u64, code: F64, ranges: Str = "any=-1e300..1e300") -> Cell {
  CellReader(:big, format, [code_of("{code}")], wide_ranges_of(ranges, format)).cell(word)
}

expect MissingCode.read("-999")?.value == -999.0
expect MissingCode.read("none") is none

test "a declared code is missing in every format" (format: NumberFormat, code: F64) {
  if format.encode(code) is some(word) { expect cell_of(format, word, code) is :missing }
}

test "the numbers beside a code that's stored exactly are real" {
  format = each(NumberFormat.all)
  word = format.encode(-999.0) else panic("every format holds it")
  expect cell_of(format, each(word - 1, word + 1), -999.0) is not :missing
}

test "a short IBM code may have been truncated or rounded, but no more" {
  expect cell_of(:ibm32, each(0x5156_bc75, 0x5156_bc76), 1e20) is :missing
  expect cell_of(:ibm32, each(0x5156_bc74, 0x5156_bc77), 1e20) is :exact(_)
}

test "a long IBM code may have more digits than a double" {
  expect cell_of(:ibm64, each(0x4019_9999_9999_9999, 0x4019_9999_9999_999a), 0.1) is :missing
  expect cell_of(:ibm64, 0xc33e_7e66_6666_6666, -999.9) is :missing
}

test "a long IBM code that fits exactly doesn't hide the numbers beside it" {
  word = NumberFormat.ibm64.encode(1e20) else panic("it fits")
  expect cell_of(:ibm64, word, 1e20) is :missing
  for distance in 1..16 {
    expect cell_of(:ibm64, word - u64(distance), 1e20) is not :missing
    expect cell_of(:ibm64, word + u64(distance), 1e20) is not :missing
  }
}

// In hex, 0.9 is .e666..., and the nearest double ends in 68.
test "a long IBM code that doesn't fit matches the number on either side, and its double" {
  last_bytes = List.filled_by(256, byte => u64(byte))
  expect last_bytes.filter(byte => cell_of(:ibm64, 0x40e6_6666_6666_6600 + byte, 0.9) is :missing)
    == [0x66, 0x67, 0x68]
}

test "a code just below a power of sixteen may have been rounded up to it" {
  expect cell_of(:ibm32, each(0x40ff_ffff, 0x4110_0000), 0.99999999) is :missing
  expect cell_of(:ibm32, each(0x40ff_fffe, 0x4100_0000, 0x4110_0001), 0.99999999) is :exact(_)
  expect cell_of(:ibm32, 0x7fff_ffff, 7.2370055e75) is :missing
  expect cell_of(:ibm32, each(0x8000_0000, 0x8010_0000), 7.2370055e75) is :exact(_)
}

test "a code is missing however it's spelled" {
  expect cell_of(:ibm32, each(0xc33e_7000, 0xc403_e700, 0xc600_03e7), -999.0) is :missing
  expect cell_of(:ibm32, each(0, 0x4000_0000, 0x8000_0000), 0.0) is :missing
}

test "a short IEEE code may have been rounded once, or by way of a double" {
  expect cell_of(:ieee32, each(0x15ae_43fd, 0x15ae_43fe), 7.038531e-26) is :missing
  expect cell_of(:ieee32, each(0x15ae_43fc, 0x15ae_43ff), 7.038531e-26) is :exact(_)
}

test "a code beyond a double's range is refused" {
  expect MissingCode.read(each("1e400", "1e-400", "-0.001E-99999999999999999999")) is none
  expect MissingCode.read(each("0", "-0.0", "0E-400"))?.value == 0.0
}

test "a short constant in a long field is missing" {
  expect cell_of(:ieee64, F64(F32(1e20)).bits(), 1e20) is :missing
  expect cell_of(:ibm64, 0x5156_bc76_0000_0000, 1e20) is :missing
}

test "a short form is real if it's whole, has up to nine digits, and a range holds it" {
  format = each(NumberFormat.ieee64, :ibm64)
  (code, form, ranges, is_real) = each(
    (99_999.999, 100_000.0, "t=180..330 p=5e4..11e4", true),
    (99_999.999, 100_000.0, "p=5e4..99999.999", true),
    (99_999.999, 100_000.0, "p=5e4..99999", false),
    (-999_999_745.0, -999_999_744.0, "v=-2e9..2e9", true),
    (999_999_999.0, 1e9, "v=-2e9..2e9", false),
    (-999_999_999.0, -1e9, "v=-2e9..2e9", false),
    (99_999.501, 99_999.5, "p=5e4..11e4", false),
    (100_000.0, 100_000.0, "p=5e4..11e4", false),
  )
  word = format.encode(form) else panic("it fits")
  expect cell_of(format, word, code, ranges) == if is_real { :exact(form) } else { :missing }
}

test "in a 32-bit file, a code's stored form is missing even if it could be real" {
  format = each(NumberFormat.ieee32, :ibm32)
  expect cell_of(format, format.encode(100_000.0) else panic("it fits"), 99_999.999) is :missing
}

test "a code that a format can't hold doesn't hide its zeros or infinities" {
  expect cell_of(each(NumberFormat.all), 0, 1e-100) == :exact(0.0)
  expect cell_of(:ieee32, 0x7f80_0000, 1e100) == :exact(F64.infinity())
}

test "a NaN is missing only if that's declared" {
  expect cell_of(:ieee32, 0xffff_ffff, F64.nan()) is :missing
  expect cell_of(:ieee32, 0xffff_ffff, -999.0) is not :missing
}

test "cells are read in order" {
  reader = CellReader(:little, :ibm32, [code_of("2")], [])
  bytes: List<u8> = [0, 0, 0x10, 0x41, 0, 0, 0x20, 0x41]
  expect reader.count(bytes) == 2
  expect reader.cell_at(bytes, 0) == :exact(1.0)
  expect reader.cell_at(bytes, 1) == :missing
}
