// Narrows the interpretations by the user's description, and then by their choice.
import ./descriptions { Description }
import ./interpretations { Interpretation }
import ./matching { Assignment, Matching, end_by_first_step, match_description }

// An interpretation that would fit without a description, and how the description matches it.
pub type Candidate { pub readonly interpretation: Interpretation, pub readonly matching: Matching }
  claim if @matching is :matches(all) { end_by_first_step(all, @interpretation.grouping.pattern) }

spec fn Candidate.is_matched_with(self, description: Description?) -> Bool {
  given = description else return @matching is :matches([])
  identical(@matching, match_description(given, @interpretation))
}

pub fn list_candidates(
  take listed: List<Interpretation>,
  description: Description?,
) -> List<Candidate> {
  from listed
  claim result.size == (old listed).size and every i, candidate in result {
    identical(candidate.interpretation, (old listed)[i]) and candidate.is_matched_with(description)
  }

  var candidates = List<Candidate>()
  for interpretation in take listed {
    matching: Matching = if description is some(given) {
      match_description(given, interpretation)
    } else {
      :matches([])
    }

    candidates.push(Candidate { interpretation, matching })
  }

  candidates
}

// A candidate that isn't ruled out, with the fields that each described quantity took. Only a Fit
// can be shown in full or converted.
pub type Fit {
  pub readonly interpretation: Interpretation,
  pub readonly assignments: List<Assignment>,
}
  claim end_by_first_step(@assignments, @interpretation.grouping.pattern)

pub fn Candidate.fit(take self) -> Fit? {
  claim if result is some(fit) {
    identical(fit.interpretation, @interpretation)
      and @matching is :matches(all)
      and identical(fit.assignments, all)
  } else {
    @matching is :ruled_out(_)
  }

  :matches(assignments) = @matching else return none
  Fit { interpretation: @interpretation, assignments }
}

pub type Decision = nothing_fits | choice_does_not_fit | needs_choice | settled(index: Size)

pub fn decide(fitting: [Fit], choice: Str?) -> Decision {
  claim (result is :settled(_)) == (fitting.count(fit => fit.interpretation.matches(choice)) == 1)
  claim if result is :settled(index) {
    index < fitting.size and fitting[index].interpretation.matches(choice)
  }

  decide_among(fitting.map(fit => fit.interpretation.matches(choice)))
}

// Takes a flag for each interpretation that fits, which is false if the user's choice rules it out.
fn decide_among(is_left: [Bool]) -> Decision {
  claim (result is :settled(_)) == (is_left.count(flag => flag) == 1)
  claim (result is :needs_choice) == (is_left.count(flag => flag) > 1)

  // The program never passes over an interpretation that the user hasn't ruled out.
  claim if result is :settled(index) {
    index < is_left.size and every i in 0..is_left.size { is_left[i] == (i == index) }
  }

  if is_left.is_empty() { return :nothing_fits }

  index = is_left.find(true) else return :choice_does_not_fit
  if is_left[index + 1..].has(true) { :needs_choice } else { :settled(index) }
}
