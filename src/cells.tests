fn cell_of(format: NumberFormat, word: u64, code: F64) -> Cell {
  CellReader(:big, format, [MissingCode { value: code }]).cell(word)
}

expect MissingCode.read("-999") == MissingCode { value: -999.0 }
expect MissingCode.read("none") is none

test "a declared code is missing in every format" (format: NumberFormat, code: F64) {
  if format.encode(code) is some(word) { expect cell_of(format, word, code) is :missing }
}

test "the numbers beside a code that's stored exactly are real" {
  format = each(NumberFormat.all)
  word = format.encode(-999.0) else panic("every format holds it")
  expect cell_of(format, each(word - 1, word + 1), -999.0) is not :missing
}

test "a short IBM code may have been truncated or rounded, but no more" {
  expect cell_of(:ibm32, each(0x5156_bc75, 0x5156_bc76), 1e20) is :missing
  expect cell_of(:ibm32, each(0x5156_bc74, 0x5156_bc77), 1e20) is :exact(_)
}

test "a long IBM code may have more digits than a double" {
  expect cell_of(:ibm64, each(0x4019_9999_9999_9999, 0x4019_9999_9999_999a), 0.1) is :missing
  expect cell_of(:ibm64, 0xc33e_7e66_6666_6666, -999.9) is :missing
}

test "a short constant in a long field is missing" {
  expect cell_of(:ieee64, F64(F32(1e20)).bits(), 1e20) is :missing
  expect cell_of(:ibm64, 0x5156_bc76_0000_0000, 1e20) is :missing
}

test "a code that a format can't hold doesn't hide its zeros or infinities" {
  expect cell_of(each(NumberFormat.all), 0, 1e-100) == :exact(0.0)
  expect cell_of(:ieee32, 0x7f80_0000, 1e100) == :exact(F64.infinity())
}

test "a NaN is missing only if that's declared" {
  expect cell_of(:ieee32, 0xffff_ffff, F64.nan()) is :missing
  expect cell_of(:ieee32, 0xffff_ffff, -999.0) is not :missing
}

test "cells are read in order" {
  reader = CellReader(:little, :ibm32, [MissingCode { value: 2.0 }])
  bytes: List<u8> = [0, 0, 0x10, 0x41, 0, 0, 0x20, 0x41]
  expect reader.count(bytes) == 2
  expect reader.cell_at(bytes, 0) == :exact(1.0)
  expect reader.cell_at(bytes, 1) == :missing
}
