part of appendices

// A series' records have one size, so if it has a grid, then each was measured as a field.
proof fn no_rounding_is_uncounted(series: Series, survey: Survey, interpretation: Interpretation) {
  require survey.supports(interpretation),
    is_series_of(series, interpretation),
    series.values.rounded == 0
  require series.records.first() is some(record) and series.grid == interpretation.grid_of(record)
  claim is_all_exact(series, survey, interpretation)

  period = interpretation.grouping.pattern.period
  first = series.first_number - 1
  prove every step, record in series.records { record.size() == series.records[0].size() } by {
    if series.is_in_steps {
      offset = first - interpretation.grouping.pattern.header
      prove (offset + step * period) % period == offset
    }
  }

  // Taking one record at a time keeps the search short.
  prove every step, record in series.records {
    series.is_unexplained() or is_exact_record(record, survey, interpretation)
  } by {
    if not series.is_unexplained() {
      uncounted_field_is_exact(first + step * period, survey, interpretation)
    }
  }
}

proof fn uncounted_field_is_exact(index: Int, survey: Survey, interpretation: Interpretation) {
  require survey.supports(interpretation), interpretation.findings.get(index)?.field?.rounded == 0
  claim is_exact_record(interpretation.findings[index].record, survey, interpretation)
}
