// Keeps the names that the program makes apart from those in the user's description.

pub fn unique_name(name: Str, taken: Set<Text>) -> Text {
  claim not taken.has(result)
  claim taken.has(name) or result == name

  var unique = Text(name)
  while taken.has(unique) { unique += "_" }
  unique
}

// The names that a dimension can't be given. `all` has the user's and the variables'.
pub type TakenNames { given: Set<Text>, all: Set<Text> }

pub fn TakenNames.new(given: Set<Text>, variables: [Text]) -> TakenNames {
  var all = copy given
  all.extend(variables)
  TakenNames { given, all }
}

// Readers take a variable that has a dimension's name for the coordinates along it.
pub fn TakenNames.dimension_name(self, name: Str) -> Text {
  suffix = if @all.has(name) and not @given.has(name) { "_axis" } else { "" }
  unique_name(name + suffix, @all)
}
