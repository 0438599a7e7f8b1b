import random
import ./helpers { all_files, chained, findings_of, wide_ranges_of }
import ./interpretations { listed_groupings }
import ./plain_search { Reading, plain_joinings, readings_of }
import ./steps { find_groupings }

// The narrow range holds temperature, and the wide one holds wind too.
const two_ranges = wide_ranges_of("narrow=180..330 wide=-90..330")

// Joins the steps of a file that was found to be one field after another.
fn joinings_of(letters: Str) -> Text {
  found = Grouping { pattern: Pattern { header: 0, period: 1 }, steps: letters.size }
  find_joinings([found], findings_of(letters), two_ranges)
    .map(grouping => "{grouping.pattern} x{grouping.steps}")
    .join(", ")
}

test "a joining needs two whole steps" {
  expect joinings_of("twt") == ""
  expect joinings_of("twtw") == "0+2 x2"
  expect joinings_of("twtww") == "0+2 x2, 1+2 x2"
}

test "fields and variables that are all missing don't count" {
  expect joinings_of("mwmwmw") == ""
  expect joinings_of("mwtmwtmwt") == "0+3 x3"
  expect joinings_of("mtmwmwmtmwmw") == "0+3 x4"
  expect joinings_of("twmwtw") == "0+2 x3"
}

// The time limit is what catches a slow search.
test "a range that holds few fields, or just the early ones, doesn't take quadratic time" {
  expect joinings_of("w".repeat(1000) + "t" + "w".repeat(2_000_000)) == ""
  expect joinings_of("t".repeat(600_000) + "w".repeat(1_400_000)) == ""
}

// The widest range holds temperature, wind and cloud. The narrowest holds only cloud.
const nested = wide_ranges_of("t=180..330 wide=-90..330 cloud=0..1 p=5e4..11e4")

type Others = Int where 1 <= it <= 4
type StepCount = Int where 2 <= it <= 100

// The other quantities wander in and out of the narrowest range, as rain does.
test "a quantity with a range of its own is never merged into others without a choice" (
  others: Others,
  steps: StepCount,
  has_labels: Bool,
  seed: u64,
) {
  var rng = random.new(seed), letters = ""
  place = rng.below(others + 1)
  for _ in 0..steps {
    for position in 0..=others {
      if has_labels { letters.push('L') }
      letters.push(if position == place { 't' } else { "wc"[rng.below(2)] })
    }
  }

  listed = readings_of(listed_groupings(findings_of(letters), nested))
  expect (letters, listed.has(Reading { header: 0, period: letters.size / steps, steps }))
    == (letters, true)
}

fn expect_plain_joinings(letters: Str, ranges: [WideRange]) {
  findings = findings_of(letters)
  found = readings_of(find_groupings(findings, ranges))
  expect (letters, readings_of(listed_groupings(findings, ranges)))
    == (letters, found + plain_joinings(found, findings, ranges))
}

test "joinings agree with plain ones on all small files" {
  set_time_limit(120s)
  (alphabet, longest) = each(("tw", 12), ("twc", 8), ("twm", 8), ("Ltwp", 6), ("wctp", 6))
  for size in 0..=longest {
    for letters in all_files(alphabet, size) {
      expect_plain_joinings(letters, nested)
      expect_plain_joinings(letters, chained)
    }
  }
}

// Each file repeats a cycle of fields, of which none, a few or many are changed.
test "joinings agree with plain ones on longer files" (seed: u64) {
  var rng = random.new(seed)
  for _ in 0..10 {
    kinds = ["tw", "twc", "twwwwwwm", "tmmmmmmw", "twcm", "tttc"][rng.below(6)]
    cycle = List.filled_by(1 + rng.below(1 << rng.below(8)), _ => kinds[rng.below(kinds.size)])
    between = ["", "", "L", "p", "Lm"][rng.below(5)]
    changes = [0, 1, 10, 100][rng.below(4)]
    var letters: Text = ["", "H", "Ht", "p"][rng.below(4)]
    for index in 0..rng.below(300) {
      is_changed = rng.below(100) < changes
      letters.push(
        if is_changed { kinds[rng.below(kinds.size)] } else { cycle[index % cycle.size] }
      )
      letters += between
    }

    letters += ["", "p", "Xtw"][rng.below(3)]
    expect_plain_joinings(letters, nested)
    expect_plain_joinings(letters, chained)
  }
}

test "a set's bits are read 64 at a time, from any number on" (members: List<u8>, first: u8) {
  set = BitSet.of(members.map(member => Size(member)))
  bits = bits_from(set, first)
  for n in 0..64 { expect ((bits >> n) % 2 == 1) == set.has(Int(first) + n) }
}
