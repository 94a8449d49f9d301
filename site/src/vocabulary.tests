import ./sentence { from_source, parse }

fn roles_of(spelling: Str) -> List<Role> { roles(from_source(spelling)[0]) }

test "a word can have several roles" {
  expect roles_of("PLAYS") == [:noun(:plural), :verb(:third, :nothing), :verb(:third, :object)]
  expect roles_of("HER") == [:determiner(:any_amount), :object_pronoun]
  expect roles_of("SHEEP") == [:noun(:singular), :noun(:plural)]
}

test "an irregular form replaces the regular one" {
  expect roles_of("MICE") == [:noun(:plural)]
  expect roles_of("SLEPT") == [:verb(:past, :nothing)]
  expect roles_of(each("MOUSES", "SLEEPED", "EATED", "SHEEPS")).is_empty()
}

test "every word in the lists can be carved" {
  for spelling, _ in lexicon { expect parse(spelling)?.size == 1 }
}

test "AN goes by sound" {
  expect takes_an(from_source(each("OWL", "HOUR", "HEIRS", "URN"))[0])
  expect not takes_an(from_source(each("HOWL", "EWE", "ONE", "USED"))[0])
}
