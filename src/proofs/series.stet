part of series

// If each record outside the later steps is empty or begins a series, then none is left out.
proof fn has_a_place(all: [Series], index: Int, interpretation: Interpretation) {
  spec grouping = interpretation.grouping

  require 0 <= index < interpretation.findings.size, grouping.steps >= 1
  require every series in all { is_series_of(series, interpretation) }
  require every first in 0..interpretation.findings.size {
    grouping.pattern.period
        <= first - grouping.pattern.header
        < grouping.steps * grouping.pattern.period
      or interpretation.findings[first].record.size() == 0
      or any series in all { series.first_number == first + 1 }
  }

  claim is_placed(index, all, interpretation)
}
