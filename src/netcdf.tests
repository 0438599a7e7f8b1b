import codec

fn byte_variable(name: Str, length: Size, is_per_step: Bool) -> Variable {
  Variable { name, element: :byte, is_per_step, dimensions: [Dimension { name: "n", length }] }
}

// In hex, each byte of data is its variable's number and then its step.
fn hex_of(dataset: Dataset) -> Text {
  var file = List<u8>()
  dataset.write(
    (index, step) => List.filled(dataset.variables[index].data_size(), u8(16 * (index + 1) + step)),
    bytes => file.extend(bytes),
  )
  codec.hex(file)
}

test "a small file, worked out by hand from the format's grammar" {
  var variable = byte_variable("v", 3, is_per_step: true)
  variable.attributes["d"] = :doubles([1.0])
  var dataset = Dataset { steps: 2, variables: [variable] }
  dataset.attributes["t"] = :text("hi")

  expected: List<Text> = [
    "43444602 00000002",  // The magic number, and two steps.
    "0000000a 00000002 00000004 73746570 00000000 00000001 6e000000 00000003",  // step, n = 3
    "0000000c 00000001 00000001 74000000 00000002 00000002 68690000",  // :t = "hi"
    "0000000b 00000001 00000001 76000000 00000002 00000000 00000001",  // v(step, n)
    "0000000c 00000001 00000001 64000000 00000006 00000001 3ff00000 00000000",  // v:d = 1.0
    "00000001 00000004 00000000 00000090",  // Its type, its padded size and its offset.
    "101010 111111",
  ]
  expect hex_of(dataset) == expected.join("").replace(" ", "")
}

test "fixed variables come first, and then each step's, with padding" {
  variables: List<Variable> = [
    byte_variable("a", 3, is_per_step: true),
    byte_variable("b", 3, is_per_step: false),
    byte_variable("c", 3, is_per_step: true),
  ]
  expect hex_of(Dataset { steps: 2, variables })
    .ends_with("20202000 10101000 30303000 11111100 31313100".replace(" ", ""))
}

test "what the format can't hold is refused" {
  expect hex_of(Dataset {
    steps: 1,
    variables: [byte_variable("v", 1 << 31, is_per_step: false)],
  }) fails TooLarge {}
}
