import ./helpers { hymn_of, hymn_txt }

fn listed(notation: Str, verses: [Str]) -> List<Text> {
  misfits(hymn_of([notation], hymn_txt(verses.join("\n\n")))).map(misfit => misfit.message())
}

test "what every verse has is listed once, where verse 1's would be" {
  expect listed("d : r / | m : f / | s", ["a\na a o\na e", "a a\na a o\na i"]) == [
    "bar 3, soprano: 1 beat where there should be 2",
    "bar 1, soprano: verse 1 has no syllable for 1 note",
    "bar 2, soprano: each verse has no note for \"o\"",
    "bar 3, soprano: verse 1 has no note for \"e\"",
    "bar 3, soprano: verse 2 has no note for \"i\"",
  ]
}

test "a verse keeps its number if it's the only one, or if another verse fits" {
  expect listed("d : r", ["a"]) == ["bar 1, soprano: verse 1 has no syllable for 1 note"]
  expect listed("d : r", ["a", "a", "a a"]) == [
    "bar 1, soprano: verse 1 has no syllable for 1 note",
    "bar 1, soprano: verse 2 has no syllable for 1 note",
  ]
}

test "a verse's number inside a quotation is only a word" {
  expect listed("d : r", ["a a verse 1", "a a verse 1"])
    == ["bar 1, soprano: each verse has no note for \"verse1\""]
  expect listed("d : r", ["a a verse 1", "a a verse 2"]).size == 2
}

test "two slips that read alike are both listed" {
  (two, one) = ("a o\na o", "a o\na")
  reason = "has no note for \"o\""
  each_verse: Text = "bar 1, soprano: each verse {reason}"
  expect listed("d / : r", [two, two]) == [each_verse, each_verse]
  expect listed("d / : r", [two, one]) == [each_verse, "bar 1, soprano: verse 1 {reason}"]
  expect listed("d / : r", [one, two]) == [each_verse, "bar 1, soprano: verse 2 {reason}"]
}
