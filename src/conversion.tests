import codec
import ./helpers { field_of, hints_of, layout_of, only_fit_in, record_of, survey_of }
import ./hints { Hints }

const little_8_ibm32 = layout_of("little-8-ibm32")

fn converted(source: [u8], hints: Hints = hints_of("2", "t=180..330", "1e20")) -> List<u8> {
  survey = survey_of(source, hints)
  var file = List<u8>()
  write_netcdf(survey, only_fit_in(little_8_ibm32, survey), none, bytes => file.extend(bytes))
  file
}

test "values become doubles, and a missing one becomes the fill value" {
  expect codec.hex(converted(field_of(little_8_ibm32, [288.0, 1e20])))
    .ends_with("40720000000000007ff8000000000000")
}

test "a field isn't given the name of an axis" {
  file = converted(field_of(little_8_ibm32, [288.0, 289.0]), hints_of("2x1x1", "z=180..330"))

  // A name is stored after its length.
  name = "\0\0\0\u{3}z_1"
  expect file.find_bytes(name) is some(at) and not file[at + 1..].contains(name)
}

test "unexplained bytes are kept, and an empty record has no variable" {
  source = record_of(little_8_ibm32, "TITLE") + record_of(little_8_ibm32, "")
  file = converted(concat([source, field_of(little_8_ibm32, [288.0, 289.0]), "torn"]))
  expect file.contains("tornTITLE\0\0\0")
  expect file.contains(each("unexplained_1", "t_3", "unexplained_tail", "little-8-ibm32/2/0+3"))
  expect not file.contains("unexplained_2")
}
