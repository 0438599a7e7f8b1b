// The search for groups as NOTES.md words it, by trying every stretch of records with every period.
// It calls none of the program's search, so that a slip there can't change both.
import ./hints { WideRange }
import ./steps { Grouping }
import ./trials { Finding }

data Stretch { start: Int, end: Int, period: Int }
pub data Reading { header: Int, period: Int, steps: Int }

// Puts the program's answers in the form of the plain ones.
pub fn readings_of(groupings: [Grouping]) -> List<Reading> {
  groupings.map(one => Reading {
    header: one.pattern.header,
    period: one.pattern.period,
    steps: one.steps,
  })
}

// `holders` has a bit for each range that holds the values. It's none if there are no values.
data Entry { size: Int, is_field: Bool, holders: u64? }

fn entry_for(finding: Finding, ranges: [WideRange]) -> Entry {
  holders = finding.field?.extent.map(extent => {
    var bits: u64 = 0
    for index, range in ranges {
      if range.interval.low <= extent.low and extent.high <= range.interval.high {
        bits |= 1 << index
      }
    }

    bits
  })

  Entry { size: finding.record.size(), is_field: finding.field is not none, holders }
}

// The records at each position in the step have one size, and either share a range, or if
// `is_strict`, lie in the very same ranges.
fn Stretch.repeats(self, file: [Entry], is_strict: Bool) -> Bool {
  for first in @start..@start + @period {
    var shared: u64? = none
    for index in first..@end by @period {
      if file[index].size != file[first].size { return false }

      holders = file[index].holders else continue
      before = shared else holders
      if (before & holders) == 0 or (is_strict and before != holders) { return false }
      shared = before & holders
    }
  }

  true
}

fn Stretch.repeated(self) -> Int { @end - @start - @period }

fn Stretch.headers(self, file: [Entry]) -> List<Int> {
  longer = @start + (@end - @start) % @period
  is_left_out = file[longer].is_field and not file[@start].is_field
  if longer == @start or is_left_out { [@start] } else { [@start, longer] }
}

fn Stretch.counts(self, file: [Entry]) -> Bool {
  2 * file[@start..@end].count(entry => entry.is_field) > file.count(entry => entry.is_field)
}

fn Stretch.can_grow(self, file: [Entry], is_strict: Bool) -> Bool {
  (@start > 0 and Stretch { ..self, start: @start - 1 }.repeats(file, is_strict))
    or (@end < file.size and Stretch { ..self, end: @end + 1 }.repeats(file, is_strict))
}

fn Stretch.is_multiple(self, file: [Entry], is_strict: Bool) -> Bool {
  for period in 1..@period {
    if @period % period == 0 and Stretch { ..self, period }.repeats(file, is_strict) { return true }
  }

  false
}

fn best_stretches(file: [Entry], is_strict: Bool) -> List<Stretch> {
  var found = List<Stretch>()
  for period in 1..=file.size / 2 {
    for start in 0..file.size {
      for end in start + 2 * period..=file.size {
        stretch = Stretch { start, end, period }
        if not stretch.repeats(file, is_strict) { break }
        if stretch.can_grow(file, is_strict) or stretch.is_multiple(file, is_strict) { continue }
        if stretch.counts(file) { found.push(stretch) }
      }
    }
  }

  found.filter(one => found.all(other => one.repeated() >= other.repeated()))
}

fn reading_from(header: Int, period: Int, file: [Entry]) -> Reading {
  var end = header + period
  while end + period <= file.size
      and Stretch { start: header, end: end + period, period }.repeats(file, is_strict: false) {
    end += period
  }

  Reading { header, period, steps: (end - header) / period }
}

pub fn plain_readings(findings: [Finding], ranges: [WideRange]) -> List<Reading> {
  file = findings.map(finding => entry_for(finding, ranges))
  if not file.any(entry => entry.is_field) { return [] }

  var readings = List<Reading>()
  for stretch in best_stretches(file, is_strict: false) + best_stretches(file, is_strict: true) {
    for header in stretch.headers(file) {
      readings.push_unique(reading_from(header, stretch.period, file))
    }
  }

  if readings.is_empty() { [Reading { header: 0, period: file.size, steps: 1 }] } else { readings }
}

fn Entry.is_held(self, range: Int) -> Bool { @holders is some(bits) and (bits >> range) % 2 == 1 }

fn Reading.has_variable_in(self, range: Int, file: [Entry]) -> Bool {
  for position in 0..@period {
    fields = List
      .filled_by(@steps, step => file[@header + step * @period + position])
      .filter(entry => entry.holders is not none)
    if not fields.is_empty() and fields.all(entry => entry.is_held(range)) { return true }
  }

  false
}

fn Reading.joinings(self, range: Int, file: [Entry]) -> List<Reading> {
  has_field = file[@header..@header + @steps * @period].any(entry => entry.is_held(range))
  if not has_field or @has_variable_in(range, file) { return [] }

  for count in 2..=@steps / 2 {
    period = count * @period
    if Reading { header: @header, period, steps: @steps / count }.has_variable_in(range, file) {
      return [@header, @header + @steps % count * @period].map(
        header => reading_from(header, period, file)
      )
    }
  }

  []
}

// Returns the readings that are listed after those that the search found.
pub fn plain_joinings(found: [Reading], findings: [Finding], ranges: [WideRange]) -> List<Reading> {
  file = findings.map(finding => entry_for(finding, ranges))
  var joinings = List<Reading>()
  for reading in found {
    for range in 0..ranges.size {
      for joining in reading.joinings(range, file) {
        if not found.has(joining) { joinings.push_unique(joining) }
      }
    }
  }

  joinings.sorted_by(one => (one.period, one.header))
}
