// Looks for time steps in a header, where a lost record leaves all of those before it.
import ./hints { WideRange }
import ./interpretations { Interpretation }
import ./series { Series, series_from }
import ./trials { Finding }

// Returns the index at which the header's earliest likely step begins.
pub fn find_likely_step(interpretation: Interpretation) -> Int? {
  pattern = interpretation.grouping.pattern
  if pattern.header < pattern.period { return none }

  step = List.filled_by(pattern.period, position => {
    series_from(pattern.header + position, interpretation)
  })

  header = interpretation.findings[..pattern.header]
  HeaderSearch { header, step, ranges: interpretation.ranges }.earliest()
}

type HeaderSearch { header: [Finding], step: [Series], ranges: [WideRange] }

// Compares one record of the stretch that begins at `start` with the step's variable there.
fn HeaderSearch.is_alike(self, start: Int, position: Int) -> Bool {
  finding = @header[start + position]
  series = @step[position]
  if finding.record.size() != series.record_size() { return false }

  values = finding.extent() else return true
  @ranges.all(range => range.holds(values) == range.holds(series.values.extent))
}

spec fn HeaderSearch.has_step_at(self, start: Int) -> Bool {
  0 <= start <= @header.size - @step.size
    and every position in 0..@step.size { @is_alike(start, position) }
}

fn HeaderSearch.first_unlike(self, start: Int) -> Int? {
  for position in 0..@step.size {
    if not @is_alike(start, position) { return position }
  }

  none
}

// A record of the header, and the position in the step that it was unlike.
type Obstacle { index: Int, position: Int }

fn HeaderSearch.is_stopped_by(self, obstacle: Obstacle, start: Int) -> Bool {
  not @is_alike(start, obstacle.position)
    or (obstacle.index >= start and not @is_alike(start, obstacle.index - start))
}

// Any number gives the same answer, so this only affects speed. Each stretch is tried against all
// the obstacles that are kept, so without a limit the list could itself make the search quadratic.
// 32 is a round number that leaves room for many odd records.
const obstacles_tried = 32

fn HeaderSearch.earliest(self) -> Int? {
  claim if result is some(start) { @has_step_at(start) }
  claim every start in 0..(result else @header.size) { not @has_step_at(start) }

  var obstacles = List<Obstacle>()
  for start in 0..=@header.size - @step.size {
    invariant every earlier in 0..start { not @has_step_at(earlier) }
    invariant every obstacle in obstacles {
      0 <= obstacle.position < @step.size and obstacle.index < start + @step.size
    }

    // One odd record, in the header or the step, stops many stretches, and walking up to it for
    // each would take quadratic time. So what stopped the latest ones is tried first.
    if obstacles.any(obstacle => @is_stopped_by(obstacle, start)) { continue }

    position = @first_unlike(start) else return start
    obstacles.insert(0, Obstacle { index: start + position, position })
    obstacles.truncate(obstacles_tried)
  }

  none
}
