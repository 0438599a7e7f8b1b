// Finds the group of records that repeats for each time step.
import ./hints { Interval, WideRange }
import ./trials { Finding }

// After `header` records that come once, each time step has `period` records.
pub data Pattern { header: Size, period: Size } where period >= 1

pub Pattern is Shown {
  fn text(self) -> Text { "{@header}+{@period}" }
}

pub Pattern is FromText {
  misfit = "has to be the records before the first step and in each step, such as 1+4"

  fn read(text: Str) -> Pattern? {
    (before, some(after)) = text.cut('+') else return none
    header = try Size.of(try before.parse_digits(10))
    period = try Size.of(try after.parse_digits(10))
    if period == 0 { none } else { Pattern { header, period } }
  }
}

// A pattern, and how many whole time steps follow it.
pub data Grouping { pattern: Pattern, steps: Size }

// Returns the index of the first record that's left over after the last whole step.
pub fn Grouping.end(self) -> Size { @pattern.header + @steps * @pattern.period }

// There's at least one whole step, and every step has records of the same sizes in the same order.
pub spec fn is_grouping_of(grouping: Grouping, findings: [Finding]) -> Bool {
  Pattern { header, period } = grouping.pattern
  end = header + grouping.steps * period
  grouping.steps >= 1 and end <= findings.size and every i in header..end {
    findings[i].record.size() == findings[header + (i - header) % period].record.size()
  }
}

// What two fields need, besides their size, to count as one quantity at different times.
type Likeness = share_a_range | same_ranges

// What's been seen at one position in the group.
type Slot { size: Size, extent: Interval? }

fn Slot.new(finding: Finding) -> Slot {
  Slot { size: finding.record.size(), extent: finding.extent() }
}

// Returns false, and changes nothing, if the record is unlike those that are already in the slot.
fn Slot.admit(edit self, finding: Finding, ranges: [WideRange], likeness: Likeness) -> Bool {
  if finding.record.size() != @size { return false }

  values = finding.extent() else return true
  seen = @extent else values
  joined = seen.joined(values)
  is_alike = match likeness {
    :share_a_range => ranges.any(range => range.holds(joined))
    :same_ranges => ranges.all(range => range.holds(seen) == range.holds(values))
  }

  if is_alike { @extent = joined }
  is_alike
}

// Follows a pattern as far as it goes. Returns none if there's no whole step with a field in it.
pub fn Pattern.follow(self, findings: [Finding], ranges: [WideRange]) -> Grouping? {
  claim if result is some(grouping) {
    grouping.pattern == self and is_grouping_of(grouping, findings)
  }

  var end = @header + @period
  if end > findings.size { return none }

  first_step = findings[@header..end]
  if first_step.all(finding => finding.field is none) { return none }

  var slots = first_step.map(finding => Slot(finding))
  while end < findings.size
      and slots[(end - @header) % @period].admit(findings[end], ranges, :share_a_range) {
    end += 1
  }

  Grouping { pattern: self, steps: (end - @header) / @period }
}

// A stretch of records, each of which is like those a whole number of periods away.
type Run { start: Int, end: Int, period: Int }

fn Run.size(self) -> Int { @end - @start }
fn Run.repeated_records(self) -> Int { @size() - @period }

type RunSearch { findings: [Finding], ranges: [WideRange], likeness: Likeness }

// Returns each run that contains the step that begins at `anchor`, and can't be made longer. There
// can be several, since a field that's all missing, or in two ranges, may be like two unlike ones.
fn RunSearch.runs_from(self, anchor: Int, period: Int) -> List<Run> {
  // Most periods fail at once, so a slot is only made when it's needed.
  var slots = Map<Int, Slot>(), start = anchor, runs = List<Run>()
  while start > 0 and @admit(edit slots, anchor, period, start - 1) { start -= 1 }

  for end in anchor + period..@findings.size {
    if @admit(edit slots, anchor, period, end) { continue }

    // A run with this record has to begin after the latest one that can't share its slot.
    var slot = Slot(@findings[end]), unlike = end - period
    while unlike >= start and slot.admit(@findings[unlike], @ranges, @likeness) { unlike -= period }
    if unlike >= start {
      runs.push(Run { start, end, period })
      start = unlike + 1
    }

    if start > anchor { return runs }
    slots[anchor + (end - anchor) % period] = slot
  }

  runs + [Run { start, end: @findings.size, period }]
}

fn RunSearch.admit(self, edit slots: Map<Int, Slot>, anchor: Int, period: Int, index: Int) -> Bool {
  first = anchor + (index - anchor).floor_mod(period)
  slots.get_or_insert(first, Slot(@findings[first])).admit(@findings[index], @ranges, @likeness)
}

// Returns a stretch that contains each contender from `runs_from`, or none if there can't be one.
// It looks only at the obstacles' slots.
fn RunSearch.outer_bound(
  self,
  anchor: Int,
  period: Int,
  obstacles: [Int],
  is_contender: fn(Run) -> Bool,
) -> Run? {
  var bound = Run { start: 0, end: @findings.size, period }
  if not is_contender(bound) { return none }

  for obstacle in reverse obstacles {
    for stride in [-period, period] {
      clash = @first_clash(obstacle, stride, bound) else continue

      // No run has both records, so it ends before the later or begins after the earlier.
      before = Run { ..bound, end: max(obstacle, clash) }
      after = Run { ..bound, start: min(obstacle, clash) + 1 }
      match (
        before.end >= anchor + period and is_contender(before),
        after.start <= anchor and is_contender(after),
      ) {
        (false, false) => return none
        (true, false) => bound = before
        (false, true) => bound = after
        (true, true) => {}
      }
    }
  }

  bound
}

// Strides from a record to the first that can't share a slot with all those so far. That may be
// far off, if the fields between are missing or in several ranges.
fn RunSearch.first_clash(self, from: Int, stride: Int, bound: Run) -> Int? {
  if not (bound.start <= from < bound.end) { return none }

  var slot = Slot(@findings[from]), index = from + stride
  while bound.start <= index < bound.end {
    if not slot.admit(@findings[index], @ranges, @likeness) { return index }
    index += stride
  }

  none
}

// To count as the time steps, a run needs at least two of them, and more than half of the fields.
fn Run.qualifies(self, fields: [Int]) -> Bool {
  covered = fields.partition_point(i => i < @end) - fields.partition_point(i => i < @start)
  @size() >= 2 * @period and 2 * covered > fields.size
}

// A run leaves four obstacles, so these are the latest eight runs'. Any number gives the same
// groups. With too few, a stray record is forgotten and walked up to again, and each one more costs
// a walk for every period. Eight runs is a round number between the two.
const obstacles_tried = 32

// The runs that are tied for the lead.
type Standings { best: List<Run> = [] }

fn Standings.most_repeated(self) -> Int { @best.first()?.repeated_records() else 0 }

// If this is false of a stretch, it's also false of each run inside it that has the same period.
fn Standings.is_contender(self, run: Run, fields: [Int]) -> Bool {
  run.repeated_records() >= @most_repeated() and run.qualifies(fields)
}

fn Standings.enter(edit self, run: Run, fields: [Int]) {
  if not @is_contender(run, fields) { return }
  if run.repeated_records() > @most_repeated() { @best.clear() }
  @best.push_unique(run)
}

// Returns the runs in which the most records repeat an earlier one.
fn RunSearch.best_runs(self) -> List<Run> {
  var fields = List<Int>()
  for index, finding in @findings {
    if finding.field is not none { fields.push(index) }
  }

  if fields.is_empty() { return [] }

  // A run that qualifies has to pass through this field.
  middle = fields[(fields.size - 1) / 2]
  var standings = Standings {}
  @try_periods(middle, _ => middle, fields, edit standings)

  // That misses a run that ends less than a step after the middle field, in which fewer than
  // `middle` records repeat.
  if standings.most_repeated() < middle {
    @try_periods(middle, period => middle + 1 - period, fields, edit standings)
  }

  standings.best
}

fn RunSearch.is_field(self, index: Int) -> Bool { @findings.get(index)?.field is not none }

fn RunSearch.try_periods(
  self,
  middle: Int,
  anchor_for: fn(Int) -> Int,
  fields: [Int],
  edit standings: Standings,
) {
  var obstacles = List<Int>()
  for period in 1..=@findings.size / 2 {
    anchor = anchor_for(period)
    if anchor < 0 or anchor + period > @findings.size { break }
    if @findings.size - period < standings.most_repeated() { break }

    // A run has two whole steps, so it has another field one period from the middle one. This rules
    // out the millions of periods that end in a gap of zeros.
    if not @is_field(middle + period) and not @is_field(middle - period) { continue }

    // One stray record stops the runs of many periods, and walking up to it for each would take
    // quadratic time. So the records that stopped the latest runs are tried first.
    bound = @outer_bound(anchor, period, obstacles, run => standings.is_contender(run, fields))
    if bound is none { continue }

    for run in @runs_from(anchor, period) {
      obstacles.extend([run.start - 1, run.start - 1 + period, run.end - period, run.end])
      standings.enter(run, fields)
    }

    obstacles = copy obstacles.last_items(obstacles_tried)
  }
}

// A run that isn't a whole number of steps may end with part of one, or begin with a header that
// looks like the end of one. Both are possible, unless only the first has steps that begin with a
// label. The shorter header comes first.
fn Run.patterns(self, findings: [Finding]) -> List<Pattern> {
  spare = @size() % @period
  var patterns: List<Pattern> = [Pattern { header: @start, period: @period }]
  label_marks_start = findings[@start].field is none and findings[@start + spare].field is not none
  if spare > 0 and not label_marks_start {
    patterns.push(Pattern { header: @start + spare, period: @period })
  }

  patterns
}

// Where ranges overlap, fields that differ in which ranges hold them may be one quantity or two. If
// that changes the group, both groupings are returned. A file where nothing repeats is one step.
pub fn find_groupings(findings: [Finding], ranges: [WideRange]) -> List<Grouping> {
  claim every grouping in result { is_grouping_of(grouping, findings) }

  var patterns = List<Pattern>()
  for likeness in Likeness.all {
    runs = RunSearch { findings, ranges, likeness }.best_runs()
    for pattern in runs.flat_map(run => run.patterns(findings)) {
      if patterns.has(pattern) { continue }

      // A longer header may be listed already, and the shorter one still goes before it.
      longer = patterns.find_where(
        other => other.period == pattern.period and other.header > pattern.header
      )
      patterns.insert(longer else patterns.size, pattern)
    }
  }

  if patterns.is_empty() and not findings.is_empty() {
    patterns.push(Pattern { header: 0, period: findings.size })
  }

  patterns.filter_map(pattern => pattern.follow(findings, ranges))
}
