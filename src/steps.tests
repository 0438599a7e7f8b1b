import random
import ./helpers { all_files, chained, findings_of, wide_ranges_of }
import ./plain_search { plain_readings, readings_of }

const weather = wide_ranges_of("temperature=180..330 pressure=5e4..11e4 wind=-90..90 cloud=0..1")

fn groupings_of(letters: Str) -> Text {
  find_groupings(findings_of(letters), weather)
    .map(grouping => "{grouping.pattern} x{grouping.steps}")
    .join(", ")
}

test "steps are found by sizes or by ranges" {
  expect groupings_of("H Ltp Ltp Ltp") == "1+3 x3"
  expect groupings_of("tp tp tp") == "0+2 x3"
  expect groupings_of("LtLp LtLp") == "0+4 x2"
  expect groupings_of("t t t") == "0+1 x3"
}

test "the levels inside a step aren't taken for steps" {
  expect groupings_of("Lttttttttt Lttttttttt") == "0+10 x2"
  expect groupings_of("ttttttp ttttttp") == "0+7 x2"
}

test "records may come before and after the steps" {
  expect groupings_of("Hp Lt Lt Lt E") == "2+2 x3"
  expect groupings_of("H Ltp Ltp Lt") == "1+3 x2"
  expect groupings_of("HHHHHHHHHH tp tp") == "10+2 x2"
}

test "a spare field may be a header or part of a step" {
  expect groupings_of("Hp Ltp Ltp Ltp") == "1+3 x3, 2+3 x3"
  expect groupings_of("tp tp t") == "0+2 x2, 1+2 x2"
}

test "spare records are noticed when the steps end just after the middle field" {
  expect groupings_of("Lc LtLc LtLc X LtLc") == "0+4 x2, 2+4 x2"
  expect groupings_of("c tc tc X tc tc") == "0+2 x2, 1+2 x2"
}

test "steps that end just after the middle field are found" {
  expect groupings_of("Ltp Ltp w") == "0+3 x2"
}

test "a field that's all missing takes any place" { expect groupings_of("tm tp mp tp") == "0+2 x4" }

test "a field that's all missing doesn't draw the search to the shorter side" {
  expect groupings_of("ttmm p") == "0+1 x4"
  expect groupings_of("ttm pt") == "0+1 x3"
}

test "groups in which equally many records repeat are all listed" {
  expect groupings_of("tm tp") == "0+1 x3, 0+2 x2"
  expect groupings_of("t m p") == "0+1 x2, 1+1 x2"
  expect groupings_of("pt ptp ptp t") == "2+3 x2, 0+2 x2, 1+2 x2"
}

test "closing fields aren't taken for the steps, and a multiple of the steps isn't listed" {
  expect groupings_of("Lt Lt Lt Lt Lt tttt") == "0+2 x5"
}

test "a file where nothing repeats is one step" {
  expect groupings_of("HLtpww") == "0+6 x1"
  expect groupings_of("t") == "0+1 x1"
}

test "overlapping ranges can leave two groupings" {
  expect groupings_of("wc wc wc") == "0+1 x6, 0+2 x3"
  expect groupings_of("w c c c") == "0+1 x4, 1+1 x3"
  expect groupings_of("Lwc Lwc Lwc") == "0+3 x3"
}

test "the shorter header comes first where ranges overlap too" {
  expect groupings_of("wtp ctp ct") == "0+3 x2, 1+3 x2, 2+3 x2"
  expect groupings_of("Lc LpLtLw LpLtLw Lp") == "0+6 x2, 2+6 x2, 4+6 x2"
}

test "a given pattern is followed as far as it goes" {
  findings = findings_of("H ww ww wt")
  expect Pattern { header: 1, period: 2 }.follow(findings, weather)?.steps == 2
  expect Pattern { header: 0, period: each(1, 8) }.follow(findings, weather) is none
}

expect Pattern.read("1+4") == Pattern { header: 1, period: 4 }
expect Pattern.read(each("4", "1+0", "-1+2", "1+99999999999999999999")) is none

type Quantity = t | p | w

test "any group with a label is found" (first: Quantity, rest: List<Quantity>, more: u8) {
  group = "L{first.name}" + rest.map(quantity => quantity.name).join("")
  steps = 2 + Int(more) % 8
  expect groupings_of("H{group.repeat(steps)}") == "1+{group.size} x{steps}"
}

type Part = label | other_label | temperature | wind

table letter_for(part: Part) -> Str {
  :label       => "L"
  :other_label => "M"
  :temperature => "t"
  :wind        => "w"
}

// A made-up file, whose true grouping is known.
type History { before: Parts, after: Parts, steps: Int where 2 <= it <= 4, has_title: Bool }

type Parts = List<Part> where it.size <= 4

// Pressure comes just once, so a step is never a repetition of a shorter one.
fn History.step(self) -> Text {
  [@before, @after].map(parts => parts.map(part => letter_for(part)).join("")).join("p")
}

fn History.title(self) -> Str {
  if @has_title { "H" } else { "" }
}

fn History.groupings(self, opening: Str, cut_short: Str) -> Text {
  groupings_of("{@title()} {opening} {@step().repeat(@steps)} {cut_short}")
}

fn History.reading(self, opening: Str) -> Text {
  "{@title().size + opening.size}+{@step().size} x{@steps}"
}

fn begins_with_label(letters: Str) -> Bool { letters[0] is 'A'..='Z' }

test "opening records that look like the end of a step are offered as a header" (history: History) {
  step = history.step()
  for cut in 1..step.size {
    opening = step[cut..]

    // This is the one header that the rule gives up on, so that it needs --group.
    is_lost = begins_with_label(opening) and not begins_with_label(step)
    expect history.groupings(opening, "")
      == history.reading("") + if is_lost { "" } else { ", {history.reading(opening)}" }
  }
}

test "a step that's cut short is offered as one, and listed first" (history: History) {
  step = history.step()
  expect history.groupings("", "") == history.reading("")
  for cut in 1..step.size {
    is_alone = begins_with_label(step) and not begins_with_label(step[cut..])
    expect history.groupings("", step[..cut])
      == history.reading("") + if is_alone { "" } else { ", {history.reading(step[..cut])}" }
  }
}

test "fewer other fields than the steps have never hide them, on either side" (history: History) {
  steps = history.step().repeat(history.steps)
  for others in 0..steps.bytes.count(letter => letter is 'a'..='z') {
    for before in 0..=others {
      opening = "c".repeat(before) + "Y"
      closing = "X" + "t".repeat(others - before)
      expect history.groupings(opening, closing) == history.reading(opening)
    }
  }
}

test "fewer fields after the steps than in them never hide a choice" (history: History) {
  step = history.step()
  for cut in 1..step.size {
    if begins_with_label(step) and not begins_with_label(step[cut..]) { continue }

    fields = (step.repeat(history.steps) + step[..cut]).bytes.count(letter => letter is 'a'..='z')
    for closing in 0..fields {
      expect history.groupings("", step[..cut] + "X" + "t".repeat(closing))
        == "{history.reading("")}, {history.reading(step[..cut])}"
    }
  }
}

type Letter = t | p | w | c | m | x | y

test "any records with a field have a grouping" (before: List<Letter>, after: List<Letter>) {
  letters = (before + [Letter.t] + after).map(letter => letter.name).join("")
  expect groupings_of(letters) != ""
}

test "no reading of a run is lost or moved when the lists are joined" {
  for letters in all_files("twc", 8) {
    findings = findings_of(letters)
    listed = find_groupings(findings, weather).map(grouping => grouping.pattern)
    for likeness in Likeness.all {
      for run in RunSearch { findings, ranges: weather, likeness }.best_runs() {
        readings = run.patterns(findings).sorted_by(pattern => pattern.header)
        expect (letters, listed.filter(pattern => readings.has(pattern))) == (letters, readings)
      }
    }
  }
}

test "a long file with a stray record doesn't take quadratic time" {
  expect groupings_of("t".repeat(120_000) + "X" + "t".repeat(100_000)) == "0+1 x120000"
  expect groupings_of("Ltp".repeat(30_000) + "Lt" + "Ltp".repeat(29_000)) == "0+3 x30000"
  expect groupings_of("t".repeat(50_000) + "p" + "t".repeat(50_000)) == "0+100001 x1"
  expect groupings_of("c" + "tc".repeat(25_000) + "X" + "tc".repeat(25_000))
    == "0+2 x25000, 1+2 x25000"
  expect groupings_of("tp".repeat(25_000) + "X" + "w".repeat(49_999)) == "0+2 x25000"
  expect groupings_of("tp".repeat(25_000) + "X" + "w".repeat(50_000)) == "0+100001 x1"
  expect groupings_of("t".repeat(50_000) + "m" + "p".repeat(50_000)) == "0+1 x50001, 50000+1 x50001"
}

test "a long stretch of missing fields doesn't take quadratic time" {
  expect groupings_of("t".repeat(20_000) + "m".repeat(20_000) + "p".repeat(20_000))
    == "0+1 x40000, 20000+1 x40000"
}

test "nor does a long stretch of fields that are in two ranges" {
  findings = findings_of("w".repeat(20_000) + "c".repeat(20_000) + "t".repeat(20_000))
  expect find_groupings(findings, chained).map(one => "{one.pattern} x{one.steps}")
    == ["0+1 x40000", "20000+1 x40000"]
}

test "the bound never cuts a run short" (letters: List<Letter>, likeness: Likeness, position: u8) {
  findings = findings_of("t" + letters.map(letter => letter.name).join(""))
  search = RunSearch { findings, ranges: weather, likeness }
  anchor = Int(position) % findings.size
  for period in 1..=findings.size - anchor {
    obstacles = List.filled_by(findings.size, index => Int(index))
    for run in search.runs_from(anchor, period) {
      for shortest in [0, run.size()] {
        bound = search.outer_bound(anchor, period, obstacles, one => one.size() >= shortest)
        expect bound is some(outer) and outer.start <= run.start and run.end <= outer.end
      }
    }
  }
}

fn expect_plain_readings(letters: Str, ranges: [WideRange]) {
  findings = findings_of(letters)
  found = readings_of(find_groupings(findings, ranges))

  // Sorting by period alone leaves the order of the headers to be checked.
  expected = plain_readings(findings, ranges).sorted_by(one => (one.period, one.header))
  expect (letters, found.sorted_by(one => one.period)) == (letters, expected)
}

test "the search agrees with a plain one on all small files" {
  set_time_limit(120s)
  (alphabet, longest) =
    each(("Lt", 14), ("tp", 12), ("Ltp", 8), ("twc", 8), ("tpm", 8), ("Lwcm", 6))
  for size in 0..=longest {
    for letters in all_files(alphabet, size) { expect_plain_readings(letters, weather) }
  }
}

test "the search agrees with a plain one where ranges overlap in a chain" {
  set_time_limit(120s)
  for letters in all_files("wctp", each(1..8)) { expect_plain_readings(letters, chained) }
}

// Returns a step with some of its fields replaced.
fn changed_step(edit rng: random.Rng, step: Str, replacements: Str) -> Text {
  var letters = ""
  for letter in step.bytes {
    is_changed = letter is 'a'..='z' and rng.below(3) > 0
    letters.push(if is_changed { replacements[rng.below(replacements.size)] } else { letter })
  }

  letters
}

// In the middle, fields may be missing or in two ranges, and so be like those on both sides. The
// time limit is what catches a slow search.
test "a long file whose steps change twice doesn't take quadratic time" (seed: u64) {
  var rng = random.new(seed)
  opening = some_letters(edit rng, 1, 3) + "t"
  middle = changed_step(edit rng, opening, "mmc")
  closing = changed_step(edit rng, opening, "wp")
  ranges = if rng.below(2) == 0 { weather } else { chained }
  goes_on = List
    .filled_by(opening.size, i => middle[i] == opening[i] or middle[i] == 'm')
    .all(is_alike => is_alike)

  // Unless the steps go on through the middle, each period in turn may lead or tie, which still
  // takes quadratic time (see README.md). So such a file is kept short.
  steps = (if goes_on { 20_000 } else { 600 }) / opening.size
  findings = findings_of([opening, middle, closing].map(step => step.repeat(steps)).join(""))
  groupings = find_groupings(findings, ranges)
  expect not groupings.is_empty() and groupings.all(one => one.end() <= findings.size)

  // Whichever group wins, it has as many repeats as the opening and the middle do.
  repeated = (2 * steps - 1) * opening.size
  if goes_on {
    expect groupings.any(one => one.steps * one.pattern.period > repeated)
  }
}

// Returns steps that may have repeats inside them, with a few records changed, added or dropped.
fn damaged_steps(edit rng: random.Rng) -> Text {
  step = some_letters(edit rng, 1, 3).repeat(1 + rng.below(3)) + some_letters(edit rng, 0, 3)
  var letters = step.repeat(2 + rng.below(4)) + step[..rng.below(step.size)]
  for _ in 0..rng.below(3) {
    at = rng.below(letters.size)
    letters = letters[..at] + some_letters(edit rng, 0, 1) + letters[at + rng.below(2)..]
  }

  // An ending that's as long as the steps moves the middle field to where they end.
  ending = some_letters(edit rng, 0, rng.below(2) * (letters.size + 2))
  some_letters(edit rng, 0, 4) + letters + ending
}

fn some_letters(edit rng: random.Rng, fewest: Int, most: Int) -> Text {
  var letters = ""
  for _ in 0..fewest + rng.below(most - fewest + 1) { letters.push("LMtpwcm"[rng.below(7)]) }
  letters
}

test "the search agrees with a plain one on longer files" (seed: u64) {
  var rng = random.new(seed)
  for _ in 0..10 {
    letters = damaged_steps(edit rng)
    expect_plain_readings(letters, weather)
    expect_plain_readings(letters, chained)
  }
}
