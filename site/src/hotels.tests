import ./sentence { written }

fn opening_of(text: Str) -> Text? { written((try for_sentence(text)).record.lines[0]) }

test "a typed sentence loses only its punctuation and its spare spaces" {
  expect opening_of(" Oh,she  splays! ") == "OH SHE SPLAYS"
  expect opening_of(each("she splays?", "she spl.ays", "...", "")) is none
}

test "a sentence may have 44 letters, but not 45" {
  start = "sing and ".repeat(5)
  expect read_draft("{start}she splays") is :ready(_)
  expect read_draft("{start}she springs") == :too_long
}

test "a carved sentence has its own week of weather, and a record that runs to closing day" {
  record = (for_sentence("She swings the gold crowns") else panic("it reads properly")).record
  expect record.forecast == Forecast("--L-R--")
  expect record.is_over()
}
