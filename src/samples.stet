// Makes up model output in a known layout, to try the identifier on.
import math { tau }
import ./codes { MissingCode }
import ./hints { Grid, Range }
import ./layouts { Layout }

pub data Sample {
  layout: Layout,
  grid: Grid,
  ranges: List<Range>,  // Each time step has a field for each of these.
  missing: MissingCode? = none,
  steps: Int,
  has_labels: Bool = true,
}

pub type SampleError = record_too_long | range_not_storable(Range) | code_not_storable

pub SampleError is Shown {
  fn text(self) -> LogLine {
    match self {
      :record_too_long => "a field on this grid is too long for these markers"
      :range_not_storable(range) => "this number format can't hold the range of {range.name}"
      :code_not_storable => "this number format can't hold the missing-value code"
    }
  }
}

// The labels have odd lengths, so they can't be taken for fields on any grid.
pub fn Sample.generate(self) -> List<u8> {
  framing = @layout.framing
  if not framing.can_frame(@grid.cells * @layout.format.width) { fail SampleError.record_too_long }

  var file = List<u8>()
  if @has_labels { framing.put_record(edit file, "SAMPLE MODEL OUTPUT") }
  for step in 0..@steps {
    if @has_labels {
      framing.put_record(edit file, "STEP {(step + 1).zero_pad(10)}")
    }

    for range in @ranges { framing.put_record(edit file, @field(range, step)) }
  }

  file
}

const missing_cell_spacing = 7

// A wave that drifts from step to step, through the middle four fifths of the range.
fn Sample.field(self, range: Range, step: Int) -> List<u8> {
  middle = range.interval.high / 2.0 + range.interval.low / 2.0
  amplitude = 0.8 * (range.interval.high - middle)
  var bytes = List<u8>()
  for cell in 0..@grid.cells {
    word = if @missing is some(code) and (cell + 1) % missing_cell_spacing == 0 {
      @layout.format.encode(code.value) else fail SampleError.code_not_storable
    } else {
      phase = F64(cell) / F64(@grid.cells) + F64(step) / 12.0
      @stored(middle + amplitude * (tau * phase).sin(), range)
    }

    @layout.framing.order.put(edit bytes, word, @layout.format.width)
  }

  bytes
}

fn Sample.stored(self, value: F64, range: Range) -> u64 {
  format = @layout.format

  // Rounding can take the wave out of a narrow range, and it can underflow as it crosses zero.
  inside = value.clamp(range.interval.low, range.interval.high)
  word = format.encode(inside) else {
    if inside.abs() >= 1.0 { fail SampleError.range_not_storable(range) }
    0
  }

  // IBM arithmetic filled the last bits of a long fraction, which a double leaves empty.
  if format is :ibm64 and inside != 0.0 and range.interval.has(format.decode(word | 1).value) {
    return word | 1
  }

  if not range.interval.has(format.decode(word).value) {
    fail SampleError.range_not_storable(range)
  }

  word
}
