import ./numbers { NumberFormat }

test IbmConstant.read {
  "-118.625"          => IbmConstant { word: 0xc276_a000_0000_0000, is_exact: true }
  "1e20"              => IbmConstant { word: 0x5156_bc75_e2d6_3100, is_exact: true }
  "0.1"               => IbmConstant { word: 0x4019_9999_9999_9999, is_exact: false }
  "72057594037927935" => IbmConstant { word: 0x4eff_ffff_ffff_ffff, is_exact: true }
  "72057594037927937" => IbmConstant { word: 0x4f10_0000_0000_0000, is_exact: false }
}

test "a decimal may be written in any of the usual ways" {
  expect IbmConstant.read(each("0.5", ".5", "+5.e-1", "0.05E+1", "00500e-003"))
    == IbmConstant { word: 0x4080_0000_0000_0000, is_exact: true }
}

expect IbmConstant.read(each("0", "0e99999999999999999999", "5e-79", "8e75", "nan", "inf")) is none

test "a number that a double holds is stored as that double is" (eighths: i32) {
  value = F64(eighths) / 8.0
  word = NumberFormat.ibm64.encode(value) else panic("it fits")
  if eighths != 0 {
    expect IbmConstant.read("{value}") == IbmConstant { word, is_exact: true }
  }
}

test "any text can be tried" (text: Text) {
  expect IbmConstant.read(text) is none or text.to_float() is not none
}
