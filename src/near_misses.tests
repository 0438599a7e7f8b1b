import ./helpers { all_fits, field_of, hints_of, survey_of, words_of }
import ./numbers { NumberFormat }
import ./steps { Pattern }
import ./warnings { list_warnings }

// A twin differs from its value in the last bit, which a double has no room for in ibm64.
table Stored | value: F64 | is_twin: Bool = false {
  zero       | 0.0
  minus_zero | -0.0
  drizzle    | 1.0
  warm       | 250.0
  hot        | 300.0
  stray      | 9999.0
  twin       | 9999.0     | true
  negative   | -5.0
  declared   | -999.0
  infinite   | F64.infinity()
  nan        | F64.nan()
  other_nan  | F64.nan()  | true
}

// IBM has no infinity or NaN, so it gets a large number instead.
fn Stored.word(self, format: NumberFormat) -> u64 {
  word = format.encode(@value) else format.encode(1e30) else panic("every format holds it")
  if @is_twin { word | 1 } else { word }
}

// The rule as NOTES.md words it, by trying each number in the file.
fn plain_near_miss(fields: [List<u64>], format: NumberFormat, hints: Hints) -> F64? {
  if plain_fit(fields, format, hints, none) { return none }

  fields.join([])
    .filter(word => plain_fit(fields, format, hints, word))
    .filter(word => fields.any(field => not values_left(field, format, word).is_empty()))
    .map(word => format.decode(word).value)
    .min_by(value => value)
}

fn plain_fit(fields: [List<u64>], format: NumberFormat, hints: Hints, omitted: u64?) -> Bool {
  fields.all(field => hints.ranges.any(range => {
    values_left(field, format, omitted).all(value => range.interval.has(value))
  }))
}

fn values_left(field: [u64], format: NumberFormat, omitted: u64?) -> List<F64> {
  field.filter_map(word => {
    value = format.decode(word).value
    is_omitted = omitted is some(other)
      and (format.number(other) == format.number(word)
        or (value.is_nan() and format.decode(other).value.is_nan()))
    if is_omitted or value == -999.0 { none } else { value }
  })
}

type Palette = List<Stored> where 1 <= it.size <= 4
type Picks = List<[u8; 3]> where 1 <= it.size <= 4

test "each layout that's rejected over one number brings a warning, and no other does" (
  layout: Layout,
  palette: Palette,
  picks: Picks,
) {
  ranges = each("t=180..330", "t=180..330 rain=0..100", "low=-8..1 rain=0..1000 high=256..1e4")
  hints = hints_of("3", ranges, "-999")
  fields = picks.map(cells => cells.map(pick => palette[pick % palette.size].word(layout.format)))

  // A field of the other width is all missing in IEEE, so that there's always an interpretation.
  other = Layout { ..layout, format: if layout.format.width == 4 { :ieee64 } else { :ieee32 } }
  source = field_of(other, [-999.0; 3]) + fields.flat_map(field => words_of(layout, field))
  expected = NumberFormat.all.filter_map(format => {
    if format.width != layout.format.width { return none }
    number = try plain_near_miss(fields, format, hints)
    "{Layout { ..layout, format }} would fit if {number} were missing"
  })

  survey = survey_of(source, hints)
  listed = all_fits(survey, each(none, Pattern { header: 0, period: 1 }))
  expect not listed.is_empty()
  for fit in listed {
    expect list_warnings(survey, fit).filter(warning => warning.contains("would fit")) == expected
  }
}
