import ./helpers { field_of, hints_of, ibm64, only_fit_in, survey_of, words_of }
import ./steps { Pattern }

test "a fill is the nearest double" {
  (text, value) = each(("1e20", 1e20), ("-99.9", -99.9), ("1e-400", 0.0), ("-1e-400", -0.0))
  expect Fill.read(text)?.value.bits() == value.bits()
}

test "a fill has to be a finite number" {
  expect Fill.read(each("nan", "inf", "-inf", "land", "1e999", "")) is none
}

fn clash_in(source: [u8], text: Str, code: Str = "9999", group: Str = "0+1") -> Text? {
  survey = survey_of(source, hints_of("2", "v=-1e6..1e6", code))
  fill = Fill.read(text) else panic("it's a fill")
  fill.find_clash(survey, only_fit_in(ibm64, survey, Pattern.read(group)))
}

test "a value clashes in the header, in any step, and after the last whole step" {
  source = [1.0, 2.0, 3.0, 4.0, 5.0, 6.0].flat_map(value => field_of(ibm64, [7.0, value]))
  (text, name) =
    each(("1", "v_1"), ("2", "v_2"), ("4", "v_2"), ("5", "v_3"), ("6", "v_6"), ("7", "v_1"))
  expect clash_in(source, text, group: "1+2") == name
}

test "a fill may be a code, or lie among the values, however near to one" {
  source = field_of(ibm64, [272.0, 9999.0]) + field_of(ibm64, [288.0, 10_000.0])
  expect clash_in(source, each("9999", "280", "272.00000000000006", "1e20")) is none
}

test "either zero clashes with the other, unless zero is a code" {
  source = field_of(ibm64, [1.0, each(0.0, -0.0)])
  text = each("0", "-0", "1e-400")
  expect clash_in(source, text) == "v_1"
  expect clash_in(source, text, code: "0") is none
}

test "a kept number clashes, though the code that it may be doesn't" {
  source = field_of(ibm64, [100_000.0, 99_999.99])
  expect clash_in(source, "100000", code: "99999.99") == "v_1"
  expect clash_in(source, "99999.99", code: "99999.99") is none
}

test "a value that's rounded to the fill clashes, even if the fill is a code" {
  just_above_eight: u64 = 0x4180_0000_0000_0001
  source = words_of(ibm64, [just_above_eight, 0])
  expect clash_in(source, "8", code: each("9999", "8")) == "v_1"
}

test "unexplained bytes never clash" {
  source = field_of(ibm64, [5.0]) + field_of(ibm64, [1.0, 2.0])
  expect clash_in(source, "5", group: "0+2") is none
}
