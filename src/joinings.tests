import ./helpers { findings_of, wide_ranges_of }

// The narrow range holds temperature, and the wide one holds wind too.
const ranges = wide_ranges_of("narrow=180..330 wide=-90..330")

// Joins the steps of a file that was found to be one field after another.
fn joinings_of(letters: Str) -> Text {
  found = Grouping { pattern: Pattern { header: 0, period: 1 }, steps: letters.size }
  find_joinings([found], findings_of(letters), ranges)
    .map(grouping => "{grouping.pattern} x{grouping.steps}")
    .join(", ")
}

test "a joining needs two whole steps" {
  expect joinings_of("twt") == ""
  expect joinings_of("twtw") == "0+2 x2"
  expect joinings_of("twtww") == "0+2 x2, 1+2 x2"
}

test "fields and variables that are all missing don't count" {
  expect joinings_of("mwmwmw") == ""
  expect joinings_of("mwtmwtmwt") == "0+3 x3"
  expect joinings_of("mtmwmwmtmwmw") == "0+3 x4"
  expect joinings_of("twmwtw") == "0+2 x3"
}

// The time limit is what catches a slow search.
test "a range that holds few fields, or just the early ones, doesn't take quadratic time" {
  expect joinings_of("w".repeat(1000) + "t" + "w".repeat(2_000_000)) == ""
  expect joinings_of("t".repeat(600_000) + "w".repeat(1_400_000)) == ""
}
