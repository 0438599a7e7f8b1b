import ./helpers { all_fits, field_of, hints_of, ibm32, survey_of }

test "a choice has to leave exactly one" {
  source = field_of(ibm32, [288.0; 6])
  survey = survey_of(source, hints_of("3x2 2x3", "t=100..400"))
  fitting = all_fits(survey)
  expect decide(fitting, none) == :needs_choice
  expect decide(fitting, "big-4-ibm32") == :needs_choice
  expect decide(fitting, each("big-4-ibm32/3x2", "big-4-ibm32/3x2/0+1")) == :settled(2)
  expect decide(fitting, each("", "big", "big-4-ibm64/3x2")) == :choice_does_not_fit
  expect decide(fitting[..1], none) == :settled(0)
  expect decide(fitting[..1], "big-4-ibm32") == :choice_does_not_fit
  expect decide([], none) == :nothing_fits
}
