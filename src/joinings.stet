// Joins short steps into longer ones, where a wide range has made several quantities look like one.
import bitset { BitSet }
import ./hints { WideRange }
import ./steps { Grouping, Pattern, is_grouping_of }
import ./trials { Finding }

// Returns the groupings to list after those that were found, by step length and then header.
pub fn find_joinings(
  found: [Grouping],
  findings: [Finding],
  ranges: [WideRange],
) -> List<Grouping> {
  claim every grouping in result { is_grouping_of(grouping, findings) }

  var patterns = Set<Pattern>()
  for grouping in found {
    for range in ranges { patterns.extend(first_joining(grouping, findings, range)) }
  }

  for grouping in found { _ = patterns.swap_remove(grouping.pattern) }
  patterns.keys()
    .sorted_by(pattern => (pattern.period, pattern.header))
    .filter_map(pattern => pattern.follow(findings, ranges))
}

// Returns the first joining in which the range holds a variable, with and without the spare steps
// in its header. There's none if the range holds a variable already, or holds no field.
fn first_joining(grouping: Grouping, findings: [Finding], range: WideRange) -> List<Pattern> {
  most = grouping.steps / 2
  if most < 2 { return [] }

  Pattern { header, period } = grouping.pattern
  var by_variable = List<HeldSteps>()
  for first in header..header + period {
    steps = HeldSteps(findings[first..grouping.end()], period, range)
    if steps.held.is_empty() { continue }
    if steps.has_held_part(1) { return [] }
    by_variable.push(steps)
  }

  for count in 2..=most {
    if by_variable.any(steps => steps.has_held_part(count)) {
      headers = [header, header + grouping.steps % count * period]
      return headers.map(before => Pattern { header: before, period: count * period })
    }
  }

  []
}

// The steps at which one range holds a variable's field.
type HeldSteps {
  total: Size,               // This is how many steps the variable has.
  held: BitSet,              // These fields have values.
  allowed: BitSet,           // This also has those that are all missing.
  next_allowed: List<Size>,  // For every 64th step, this is the first allowed one from there on.
}

// The variable has the first of the findings, and then one in each period.
fn HeldSteps.new(findings: [Finding], period: Size, range: WideRange) -> HeldSteps {
  steps = findings.size.ceil_div(period)
  var held = BitSet.new(), allowed = BitSet.new(), next_allowed = List<Size>()
  for step in 0..steps {
    field = findings[step * period].field else continue
    if not range.holds(field.extent) { continue }

    if field.extent is not none { held.add(step) }
    allowed.add(step)
    next_allowed.grow_to(step / 64 + 1, step)
  }

  next_allowed.grow_to(steps / 64 + 1, steps)
  HeldSteps { total: steps, held, allowed, next_allowed }
}

// Joining steps `count` at a time splits the variable into that many parts. A long file has
// billions of parts to try, over all counts, so they're tried 64 at a time.
fn HeldSteps.has_held_part(self, count: Size) -> Bool {
  end = @total - @total % count
  var part = 0
  while part < count {
    // Each bit stands for a part, from this one on.
    var all_allowed = u64.max_value() >> max(part + 64 - count, 0), any_held: u64 = 0, stride = 64
    for step in part..end by count {
      all_allowed &= bits_from(@allowed, step)
      any_held |= bits_from(@held, step)
      if all_allowed == 0 {
        // Without this leap, a range that holds few fields would take quadratic time.
        stride = max(stride, @next_allowed[step / 64] - step)
        break
      }
    }

    if (all_allowed & any_held) != 0 { return true }
    part += stride
  }

  false
}

// Bit n of the result says whether the set has `first + n`. A BitSet has no call that tests 64
// numbers at once, but its `key()` is the words that hold them, lowest first. The library doesn't
// promise that layout, so a test checks it.
fn bits_from(set: BitSet, first: Size) -> u64 {
  words = set.key()
  low = words.get(first / 64) else 0
  high = words.get(first / 64 + 1) else 0
  if first % 64 == 0 { low } else { (low >> (first % 64)) | (high <<% (64 - first % 64)) }
}
