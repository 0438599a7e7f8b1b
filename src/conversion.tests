import codec
import ./helpers { code_of, field_of, hints_of, layout_of }
import ./hints { Hints }
import ./interpretations { interpret }

const ibm = layout_of("little-8-ibm32")

fn converted(source: [u8]) -> List<u8> {
  survey =
    Survey("a.dat", source, Hints { ..hints_of("2", "t=180..330"), missing: [code_of("1e20")] })

  var file = List<u8>()
  write_netcdf(
    survey,
    interpret(survey.trials, survey.hints, none)[0],
    none,
    bytes => file.extend(bytes),
  )
  file
}

test "values become doubles, and a missing one becomes the fill value" {
  expect codec.hex(converted(field_of(ibm, [288.0, 1e20])))
    .ends_with("40720000000000007ff8000000000000")
}

test "a field isn't given the name of an axis" {
  source = field_of(ibm, [288.0, 289.0])
  survey = Survey("a.dat", source, hints_of("2x1x1", "z=180..330"))
  var file = List<u8>()
  write_netcdf(
    survey,
    interpret(survey.trials, survey.hints, none)[0],
    none,
    bytes => file.extend(bytes),
  )

  // A name is stored after its length.
  name = "\0\0\0\u{3}z_1"
  expect file.find_bytes(name) is some(at) and not file[at + 1..].contains(name)
}

test "unexplained bytes are kept, and an empty record has no variable" {
  var source = List<u8>()
  ibm.framing.put_record(edit source, "TITLE")
  ibm.framing.put_record(edit source, "")
  file = converted(concat([source, field_of(ibm, [288.0, 289.0]), "torn"]))
  expect file.contains("tornTITLE\0\0\0")
  expect file.contains(each("unexplained_1", "t_3", "unexplained_tail", "little-8-ibm32/2/0+3"))
  expect not file.contains("unexplained_2")
}
