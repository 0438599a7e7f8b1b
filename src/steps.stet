// Finds the group of records that repeats for each time step.
import ./hints { Interval, Range }
import ./trials { Finding }

// After `header` records that come once, each time step has `period` records.
pub data Pattern { header: Size, period: Size } where period >= 1

pub Pattern is Shown {
  fn text(self) -> Text { "{@header}+{@period}" }
}

pub Pattern is FromText {
  misfit = "has to be the records before the first step and in each step, such as 1+4"

  fn read(text: Str) -> Pattern? {
    (before, some(after)) = text.cut('+') else return none
    header = try Size.of(try before.parse_digits(10))
    period = try Size.of(try after.parse_digits(10))
    if period == 0 { none } else { Pattern { header, period } }
  }
}

// A pattern, and how many whole time steps follow it.
pub data Grouping { pattern: Pattern, steps: Size }

// Returns the index of the first record that's left over after the last whole step.
pub fn Grouping.end(self) -> Size { @pattern.header + @steps * @pattern.period }

// There's at least one whole step, and every step has records of the same sizes in the same order.
pub spec fn is_grouping_of(grouping: Grouping, findings: [Finding]) -> Bool {
  Pattern { header, period } = grouping.pattern
  end = header + grouping.steps * period
  grouping.steps >= 1 and end <= findings.size and every i in header..end {
    findings[i].record.size() == findings[header + (i - header) % period].record.size()
  }
}

// What two fields need, besides their size, to count as one quantity at different times.
type Likeness = share_a_range | same_ranges

// What's been seen at one position in the group.
type Slot { size: Size, extent: Interval? }

fn Slot.new(finding: Finding) -> Slot {
  Slot { size: finding.record.size(), extent: finding.extent() }
}

// Returns false, and changes nothing, if the record is unlike those that are already in the slot.
fn Slot.admit(edit self, finding: Finding, ranges: [Range], likeness: Likeness) -> Bool {
  if finding.record.size() != @size { return false }

  values = finding.extent() else return true
  seen = @extent else values
  joined = seen.joined(values)
  is_alike = match likeness {
    :share_a_range => ranges.any(range => range.holds(joined))
    :same_ranges => ranges.all(range => range.holds(seen) == range.holds(values))
  }

  if is_alike { @extent = joined }
  is_alike
}

// Follows a pattern as far as it goes. Returns none if there's no whole step with a field in it.
pub fn Pattern.follow(self, findings: [Finding], ranges: [Range]) -> Grouping? {
  claim if result is some(grouping) {
    grouping.pattern == self and is_grouping_of(grouping, findings)
  }

  var end = @header + @period
  if end > findings.size { return none }

  first_step = findings[@header..end]
  if first_step.all(finding => finding.field is none) { return none }

  var slots = first_step.map(finding => Slot(finding))
  while end < findings.size
      and slots[(end - @header) % @period].admit(findings[end], ranges, :share_a_range) {
    end += 1
  }

  Grouping { pattern: self, steps: (end - @header) / @period }
}

// A stretch of records, each of which is like those a whole number of periods away.
type Run { start: Int, end: Int, period: Int }

fn Run.size(self) -> Int { @end - @start }
fn Run.repeated_records(self) -> Int { @size() - @period }

type Search { findings: [Finding], ranges: [Range], likeness: Likeness }

// Grows a run in both directions from the step that begins at `anchor`.
fn Search.run_from(self, anchor: Int, period: Int) -> Run {
  // Most periods fail at once, so a slot is only made when it's needed.
  var slots = Map<Int, Slot>(), start = anchor, end = anchor + period
  while end < @findings.size and @admit(edit slots, anchor, period, end) { end += 1 }
  while start > 0 and @admit(edit slots, anchor, period, start - 1) { start -= 1 }
  Run { start, end, period }
}

fn Search.admit(self, edit slots: Map<Int, Slot>, anchor: Int, period: Int, index: Int) -> Bool {
  first = anchor + (index - anchor).floor_mod(period)
  slots.get_or_insert(first, Slot(@findings[first])).admit(@findings[index], @ranges, @likeness)
}

// Returns a stretch that contains the one from `run_from`, by looking only at the obstacles.
fn Search.outer_bound(self, anchor: Int, period: Int, obstacles: [Int]) -> Run {
  var bound = Run { start: 0, end: @findings.size, period }
  for obstacle in obstacles {
    for earlier in [obstacle - period, obstacle] {
      later = earlier + period
      if earlier < 0 or later >= @findings.size { continue }

      var slot = Slot(@findings[earlier])
      if slot.admit(@findings[later], @ranges, @likeness) { continue }
      if earlier < anchor {
        bound.start = max(bound.start, earlier + 1)
      } else {
        bound.end = min(bound.end, later)
      }
    }
  }

  bound
}

// To count as the time steps, a run needs at least two of them, and more than half of the fields.
fn Run.qualifies(self, fields: [Int]) -> Bool {
  covered = fields.partition_point(i => i < @end) - fields.partition_point(i => i < @start)
  @size() >= 2 * @period and 2 * covered > fields.size
}

const obstacles_tried = 32

// Returns the run in which the most records repeat an earlier one.
fn Search.best_run(self) -> Run? {
  var fields = List<Int>()
  for index, finding in @findings {
    if finding.field is not none { fields.push(index) }
  }

  // A run that qualifies has to pass through the middle field.
  middle = try fields.get((fields.size - 1) / 2)
  best = @best_run_from(_ => middle, fields, 0)

  // That misses a run that ends less than a step after the middle field, in which fewer than
  // `middle` records repeat. Such a run only counts if it leaves a choice (see NOTES.md).
  to_beat = best?.repeated_records() else 0
  if to_beat >= middle { return best }

  early = @best_run_from(period => middle + 1 - period, fields, to_beat) else return best
  if early.patterns(@findings).size > 1 { early } else { best }
}

// Grows a run for each period, and returns the best in which more than `to_beat` records repeat.
fn Search.best_run_from(self, anchor_for: fn(Int) -> Int, fields: [Int], to_beat: Int) -> Run? {
  var best: Run? = none, most_repeated = to_beat, obstacles = List<Int>()
  for period in 1..=@findings.size / 2 {
    anchor = anchor_for(period)
    if anchor < 0 or anchor + period > @findings.size { break }
    if @findings.size - period <= most_repeated { break }

    // One stray record stops the runs of many periods, and walking up to it for each would take
    // quadratic time. So the records that stopped the latest runs are tried first.
    bound = @outer_bound(anchor, period, obstacles.last_items(obstacles_tried))
    if bound.repeated_records() <= most_repeated or not bound.qualifies(fields) { continue }

    run = @run_from(anchor, period)
    obstacles.extend([run.start - 1, run.start - 1 + period, run.end - period, run.end])
    if run.repeated_records() > most_repeated and run.qualifies(fields) {
      best = run
      most_repeated = run.repeated_records()
    }
  }

  best
}

// A run that isn't a whole number of steps may end with part of one, or begin with a header that
// looks like the end of one. Both are possible, unless only the first has steps that begin with a
// label. The shorter header comes first.
fn Run.patterns(self, findings: [Finding]) -> List<Pattern> {
  spare = @size() % @period
  var patterns: List<Pattern> = [Pattern { header: @start, period: @period }]
  label_marks_start = findings[@start].field is none and findings[@start + spare].field is not none
  if spare > 0 and not label_marks_start {
    patterns.push(Pattern { header: @start + spare, period: @period })
  }

  patterns
}

// Where ranges overlap, fields that differ in which ranges hold them may be one quantity or two. If
// that changes the group, both groupings are returned. A file where nothing repeats is one step.
pub fn find_groupings(findings: [Finding], ranges: [Range]) -> List<Grouping> {
  claim every grouping in result { is_grouping_of(grouping, findings) }

  var patterns = List<Pattern>()
  for likeness in Likeness.all {
    run = Search { findings, ranges, likeness }.best_run() else continue
    readings = run.patterns(findings)

    // The longer header may be listed already, and the shorter one still goes before it.
    for pattern in readings.filter(reading => not patterns.has(reading)) {
      patterns.insert(patterns.find(readings[readings.size - 1]) else patterns.size, pattern)
    }
  }

  if patterns.is_empty() and not findings.is_empty() {
    patterns.push(Pattern { header: 0, period: findings.size })
  }

  patterns.filter_map(pattern => pattern.follow(findings, ranges))
}
