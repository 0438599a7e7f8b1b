fn name_for_x_2(given: Str, variables: Str) -> Text {
  names = TakenNames(
    Set.of(given.words().map(word => Text(word))),
    variables.words().map(word => Text(word)),
  )
  names.dimension_name("x_2")
}

test name_for_x_2 {
  "lon", "t_1"      => "x_2"
  "", "x_2"         => "x_2_axis"
  "x_2", ""         => "x_2_"
  "x_2", "x_2"      => "x_2_"
  "x_2 x_2_", ""    => "x_2__"
  "x_2", "x_2_"     => "x_2__"
  "x_2_axis", "x_2" => "x_2_axis_"
}
