// Records that have their length before and after them, as Fortran writes them.
import ./numbers { ByteOrder, Width }

pub data Framing { order: ByteOrder, marker_width: Width }

pub const framings: List<Framing> = [
  Framing { order: :big, marker_width: 2 },
  Framing { order: :big, marker_width: 4 },
  Framing { order: :big, marker_width: 8 },
  Framing { order: :little, marker_width: 2 },
  Framing { order: :little, marker_width: 4 },
  Framing { order: :little, marker_width: 8 },
]

pub fn Framing.name(self) -> Text { "{@order.name}-{@marker_width}" }

// The bytes between a pair of markers.
pub data Record { start: Size, end: Size } where start <= end

pub fn Record.size(self) -> Size { @end - @start }
pub fn Record.bytes_in(self, source: [u8]) -> [u8] { source[@start..@end] }

spec fn marker_at(framing: Framing, source: [u8], at: Int) -> u64? {
  if not (0 <= at <= source.size - framing.marker_width) { return none }
  framing.order.load(source, at, framing.marker_width)
}

spec fn has_markers(framing: Framing, source: [u8], record: Record) -> Bool {
  marker_at(framing, source, record.start - framing.marker_width) is some(leading)
    and marker_at(framing, source, record.end) is some(trailing)
    and leading == record.end - record.start
    and trailing == record.end - record.start
}

// Returns the record whose leading marker is at `at`, if its two markers agree.
fn Framing.record_at(self, source: [u8], at: Size) -> Record? {
  claim if result is some(record) {
    record.start == at + @marker_width and has_markers(self, source, record)
  }

  claim every record: Record {
    if record.start == at + @marker_width and has_markers(self, source, record) { result == record }
  }

  room = source.size - at - 2 * @marker_width
  if room < 0 { return none }

  length = @order.load(source, at, @marker_width)
  if length > u64(room) { return none }

  start = at + @marker_width
  end = start + Int(length)
  if @order.load(source, end, @marker_width) != length { return none }
  Record { start, end }
}

// Returns where the last record's trailing marker ends.
pub fn Framing.end_of(self, records: [Record]) -> Int {
  if records.last() is some(last) { last.end + @marker_width } else { 0 }
}

// The records begin at the start of the file, and have nothing between them but their markers.
pub spec fn is_chain(framing: Framing, records: [Record]) -> Bool {
  (records.size == 0 or records[0].start == framing.marker_width) and every i in 1..records.size {
    records[i].start == records[i - 1].end + 2 * framing.marker_width
  }
}

// Each record in the chain has its markers, and the last isn't empty.
spec fn is_framed(framing: Framing, source: [u8], chain: [Record]) -> Bool {
  is_chain(framing, chain)
    and chain.last() is some(last)
    and last.size() > 0
    and every record in chain { has_markers(framing, source, record) }
}

// Follows the markers from the start of the file until they stop agreeing. It doesn't look for more
// records after that, since nothing would say which part of a time step they are.
pub fn Framing.scan(self, source: [u8]) -> List<Record> {
  claim is_chain(self, result) and @end_of(result) <= source.size
  claim every record in result { has_markers(self, source, record) }

  // No record is overlooked, apart from empty ones at the end.
  claim every chain: List<Record> {
    if is_framed(self, source, chain) { chain.is_prefix_of(result) }
  }

  var records = List<Record>()
  while @record_at(source, @end_of(records)) is some(record) {
    invariant every chain: List<Record> {
      if is_framed(self, source, chain) {
        every i in 0..min(chain.size, records.size) { chain[i] == records[i] }
      }
    }

    records.push(record)
  }

  records.truncate(count_before_padding(records))
  records
}

// Zeros that pad a file to a tape block look like empty records, but each step may also end with
// real ones. So the last full record keeps as many as follow an earlier record of its size.
fn count_before_padding(records: [Record]) -> Size {
  claim every i in result..records.size { records[i].size() == 0 }

  last = records.find_last_where(record => record.size() > 0) else return 0
  var most: Size = 0, previous: Size? = none
  for index, record in records[..=last] {
    if record.size() == 0 { continue }
    if previous is some(earlier) and records[earlier].size() == records[last].size() {
      most = max(most, index - earlier - 1)
    }

    previous = index
  }

  min(last + 1 + most, records.size)
}

pub fn Framing.can_frame(self, size: Int) -> Bool { u64(size).bit_width() <= 8 * @marker_width }

pub fn Framing.put_record(self, edit file: List<u8>, contents: [u8]) {
  require @can_frame(contents.size)

  @order.put(edit file, u64(contents.size), @marker_width)
  file.extend(contents)
  @order.put(edit file, u64(contents.size), @marker_width)
}
