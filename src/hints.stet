// What the user knows about a file's contents.
import ./codes { MissingCode }
import ./numbers { NumberFormat }

pub data Hints { grids: List<Grid>, ranges: List<Range>, missing: List<MissingCode> = [] }

// The sizes along x, y and z. The first varies fastest in the file, as in a Fortran array.
pub type Grid { pub readonly sizes: List<Size>, pub readonly cells: Size }

pub const axis_names: List<Text> = ["x", "y", "z"]

pub fn shape_text(sizes: [Size]) -> Text { sizes.map(size => "{size}").join("x") }

pub Grid is Shown {
  fn text(self) -> Text { shape_text(@sizes) }
}

pub Grid is FromText {
  misfit = "has to be one to three sizes, such as 96x48 or 96x48x19"

  fn read(text: Str) -> Grid? {
    var sizes = List<Size>(), cells: Size = 1
    for part in text.split('x') {
      size = try Size.of(try part.parse_digits(10))
      cells = try Size.of(try cells.checked_mul(size))
      sizes.push(size)
    }

    if cells == 0 or sizes.size > axis_names.size { return none }
    Grid { sizes, cells }
  }
}

// All of the numbers from low to high, including both.
pub data Interval { low: F64, high: F64 }

pub Interval is Shown {
  fn text(self) -> Text { "{@low}..{@high}" }
}

pub fn Interval.has(self, value: F64) -> Bool { @low <= value <= @high }
pub fn Interval.covers(self, other: Interval) -> Bool { @low <= other.low and other.high <= @high }

pub fn Interval.joined(self, other: Interval) -> Interval {
  Interval { low: min(@low, other.low), high: max(@high, other.high) }
}

// The values that are plausible for one quantity.
pub data Range { name: Text, interval: Interval }

// A range as it counts under one number format. A value at its end may have been stored as the
// 32-bit number just outside, even in a 64-bit file.
pub type WideRange { pub readonly given: Range, pub readonly interval: Interval }

fn Range.widened(self, format: NumberFormat) -> WideRange {
  low = format.short_floor(@interval.low)
  high = format.short_ceiling(@interval.high)
  WideRange { given: self, interval: Interval { low, high } }
}

pub fn Hints.wide_ranges(self, format: NumberFormat) -> List<WideRange> {
  @ranges.map(range => range.widened(format))
}

// An extent is none if all of the values are missing, and then no range is ruled out.
pub fn WideRange.holds(self, extent: Interval?) -> Bool {
  if extent is some(values) { @interval.covers(values) } else { true }
}

const name_characters = ascii_set_where(c => c is 'a'..='z' | 'A'..='Z' | '0'..='9' | '_')

// A range's name goes into the names of NetCDF variables.
pub fn is_name(text: Str) -> Bool {
  not text.is_empty() and text[0].is_letter() and text.bytes.all(c => name_characters.has(c))
}

pub Range is Shown {
  fn text(self) -> Text { "{@name}={@interval}" }
}

pub Range is FromText {
  misfit = "has to be NAME=LOW..HIGH, such as temperature=180..330"

  fn read(text: Str) -> Range? {
    (name, some(limits)) = text.cut('=') else return none
    (low, some(high)) = limits.cut_text("..") else return none
    interval = Interval { low: try low.to_float(), high: try high.to_float() }

    // In "0...5", the high limit could be either 5 or .5.
    if not is_name(name) or limits.contains("...") or interval.low > interval.high { return none }
    Range { name, interval }
  }
}
