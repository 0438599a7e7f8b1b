// Shorthand that several modules' tests share.
import ./codes { MissingCode }
import ./descriptions { Description }
import ./fits { Candidate, Fit, list_candidates }
import ./hints { Grid, Hints, Interval, Range, WideRange }
import ./interpretations { interpret }
import ./layouts { Layout }
import ./numbers { NumberFormat }
import ./records { Record }
import ./steps { Pattern }
import ./surveys { Survey }
import ./trials { Field, Finding }

pub fn code_of(text: Str) -> MissingCode { MissingCode.read(text) else panic("it's a code") }
pub fn grid_of(text: Str) -> Grid { Grid.read(text) else panic("it's a grid") }
pub fn layout_of(text: Str) -> Layout { Layout.read(text) else panic("it's a layout") }

// Most tests' files are big-endian, with 4-byte markers.
pub const ibm32 = layout_of("big-4-ibm32")
pub const ibm64 = layout_of("big-4-ibm64")
pub const ieee32 = layout_of("big-4-ieee32")

pub fn ranges_of(text: Str) -> List<Range> {
  text.words().map(word => Range.read(word) else panic("it's a range"))
}

pub fn wide_ranges_of(text: Str, format: NumberFormat = :ieee32) -> List<WideRange> {
  hints_of("", text).wide_ranges(format)
}

pub fn hints_of(grids: Str, ranges: Str, codes: Str = "") -> Hints {
  Hints {
    grids: grids.words().map(word => grid_of(word)),
    ranges: ranges_of(ranges),
    missing: codes.words().map(word => code_of(word)),
  }
}

// Returns one record, with its markers.
pub fn record_of(layout: Layout, contents: [u8]) -> List<u8> {
  var record = List<u8>()
  layout.framing.put_record(edit record, contents)
  record
}

// Returns one record of numbers, with its markers.
pub fn field_of(layout: Layout, values: [F64]) -> List<u8> {
  words_of(
    layout,
    values.map(value => layout.format.encode(value) else panic("the format holds it")),
  )
}

pub fn words_of(layout: Layout, words: [u64]) -> List<u8> {
  var bytes = List<u8>()
  for word in words {
    layout.framing.order.put(edit bytes, word, layout.format.width)
  }

  record_of(layout, bytes)
}

pub fn survey_of(source: [u8], hints: Hints, description: Str? = none) -> Survey {
  parsed = description.map(lines => Description.parse("run.txt", lines, hints.ranges))
  Survey("a.dat", source, hints, parsed)
}

pub fn candidates_of(survey: Survey, group: Pattern? = none) -> List<Candidate> {
  list_candidates(interpret(survey.trials, survey.hints, group), survey.description)
}

pub fn all_fits(survey: Survey, group: Pattern? = none) -> List<Fit> {
  candidates_of(survey, group).filter_map(candidate => candidate.fit())
}

pub fn fits_in(layout: Layout, survey: Survey, group: Pattern? = none) -> List<Fit> {
  all_fits(survey, group).filter(fit => fit.interpretation.layout == layout)
}

pub fn only_fit_in(layout: Layout, survey: Survey, group: Pattern? = none) -> Fit {
  [only] = fits_in(layout, survey, group) else panic("just one fits in this layout")
  only
}

fn field_near(value: F64) -> Field { Field { extent: Interval { low: value, high: value } } }

// A small letter is a field: temperature, pressure, wind, cloud, or one that's all missing.
table field_for(letter: u8) -> Field? {
  't'  => field_near(288.0)
  'p'  => field_near(1e5)
  'w'  => field_near(-20.0)
  'c'  => field_near(0.5)
  'm'  => Field { missing: 1 }
  else => none
}

// Each capital is a label with a size of its own.
pub fn findings_of(letters: Str) -> List<Finding> {
  letters.replace(" ", "").bytes.map(letter => {
    field = field_for(letter)
    Finding { record: Record { start: 0, end: if field is none { letter } else { 400 } }, field }
  })
}

// Cloud is like both wind and temperature here, and temperature is like both cloud and pressure.
pub const chained = wide_ranges_of("low=-90..1 middle=0..330 high=180..11e4")

// Returns every file of this many records that can be spelled with the alphabet.
pub fn all_files(alphabet: Str, size: Int) -> List<Text> {
  if size == 0 { return [""] }
  all_files(alphabet, size - 1)
    .flat_map(rest => alphabet.bytes.map(letter => "{Char(letter)}{rest}"))
}
