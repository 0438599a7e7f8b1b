// Words what a user should know before they rely on a conversion.
import ./fits { Fit }
import ./headers { find_likely_step }
import ./near_misses { NearMiss }
import ./stacks { list_stacks }
import ./surveys { Survey }

// README.md lists the seven kinds, in this order.
pub fn list_warnings(survey: Survey, fit: Fit) -> List<Text> {
  claim every near_miss in survey.near_misses { result.has(near_miss_warning(near_miss)) }

  interpretation = fit.interpretation
  left_over = interpretation.findings.size - interpretation.grouping.end()
  unframed = survey.tail(interpretation).size
  rounded = interpretation.findings.filter_map(finding => finding.field?.rounded).sum()
  kept = survey.kept.get(interpretation.layout) else panic("an interpretation's layout fits")

  var warnings = List<Text>()
  if find_likely_step(interpretation) is some(index) {
    warnings.push("the header has a likely step at record {index + 1}")
  }

  if left_over > 0 {
    warnings.push("{left_over.with_noun("record", "records")} after the last whole step")
  }

  if unframed > 0 {
    warnings.push("{unframed.with_noun("byte", "bytes")} after the last whole record")
  }

  if rounded > 0 {
    warnings.push("{rounded.with_noun("value", "values")} that can't be converted exactly")
  }

  for number in kept {
    warnings.push("{number.value} is kept as a value, but may be the code {number.code}")
  }

  for near_miss in survey.near_misses { warnings.push(near_miss_warning(near_miss)) }
  for stack in list_stacks(survey, fit) {
    if stack.may_hold_integers() { warnings.push("{stack.name} may hold integers") }
  }

  warnings
}

fn near_miss_warning(near_miss: NearMiss) -> Text {
  "{near_miss.layout} would fit if {near_miss.number.value()} were missing"
}
