part of appendices

// A series' records have one size, so if it has a grid, then each was measured as a field.
proof fn no_rounding_is_uncounted(series: Series, survey: Survey, interpretation: Interpretation) {
  require survey.supports(interpretation),
    is_series_of(series, interpretation),
    series.values.rounded == 0
  require series.records.first() is some(record) and series.grid == interpretation.grid_of(record)
  claim is_all_exact(series, survey, interpretation)

  period = interpretation.grouping.pattern.period
  first = series.first_number - 1
  prove every step, record in series.records { record.size() == series.records[0].size() } by {
    if series.is_in_steps {
      offset = first - interpretation.grouping.pattern.header
      prove (offset + step * period) % period == offset
      prove offset + step * period < interpretation.grouping.steps * period
    }
  }

  prove every step in 0..series.records.size {
    series.grid is none or interpretation.findings[first + step * period].field is not none
  }
}
