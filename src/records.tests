const big_4 = Framing { order: :big, marker_width: 4 }

fn file_of(framing: Framing, contents: [List<u8>]) -> List<u8> {
  var file = List<u8>()
  for content in contents { framing.put_record(edit file, content) }
  file
}

expect file_of(big_4, [[7]]) == [0, 0, 0, 1, 7, 0, 0, 0, 1]
expect file_of(Framing { order: :little, marker_width: 2 }, [[7]]) == [1, 0, 7, 1, 0]

test "records are found as they were written" (framing: Framing, first: List<List<u8>>) {
  var contents = copy first
  contents.push([1])
  file = file_of(framing, contents)
  found = framing.scan(file)
  expect found.map(record => copy file[record.start..record.end]) == contents
  expect framing.end_of(found) == file.size
}

test "no other framing finds a record" {
  written = each(framings)
  file = file_of(written, [copy "surface temperature".bytes])
  expect framings.filter(framing => not framing.scan(file).is_empty()) == [written]
}

test "a file that's cut short keeps its whole records" {
  file = file_of(big_4, [[1, 2], [3, 4]])
  expect big_4.scan(file[..each(10..20)]) == [Record { start: 4, end: 6 }]
}

test "the scan stops where two markers disagree" {
  var file = file_of(big_4, [[1, 2], [3, 4], [5, 6]])
  file[19] = 3
  expect big_4.scan(file) == [Record { start: 4, end: 6 }]
}

test "padding isn't records" {
  file = file_of(big_4, [[1, 2]]) + List.filled(64, u8(each(0, 255)))
  expect big_4.scan(file) == [Record { start: 4, end: 6 }]
}

test "empty records at the end are kept as far as they follow an earlier record of that size" {
  file = file_of(big_4, [[1], [], [], [2, 2], [], [], [], [3]]) + List.filled(64, u8(0))
  expect big_4.scan(file).map(record => Int(record.size())) == [1, 0, 0, 2, 0, 0, 0, 1, 0, 0]
}

test "any bytes can be scanned" (framing: Framing, file: List<u8>) {
  expect framing.end_of(framing.scan(file)) <= file.size
}
