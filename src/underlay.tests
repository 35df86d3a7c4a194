import ./helpers { hymn_of, hymn_txt }

fn complaints(notation: Str, lines: Str) -> List<Text> {
  hymn = hymn_of([notation], hymn_txt(lines))
  Underlay(hymn.parts[0], hymn.verses[0]).misfits.map(misfit => misfit.message())
}

test "words fit through repeats, endings and underscores" {
  expect complaints("|: d : r | [1 m : -/ :| [2 s : _f/", "|: a-lo-fa :|").is_empty()
  expect complaints("d : r | m : f", "a-lo_-fa").is_empty()
}

test "syllables with no note are quoted" {
  expect complaints("0 : 0 | d : r | m : -/ | 0 : 0 | s", "a-lo-fa ʻi-ā\nle")
    == ["bar 3, soprano: verse 1 has no note for \"ʻi- ā\", in the phrase from bar 2"]
  expect complaints("0 : 0", "ʻo") == ["bar 1, soprano: verse 1 has no note for \"ʻo\""]
}

test "notes with no syllable are counted" {
  expect complaints("d : r | m : f :|", "a-lo-fa") == [
    "bars 2 to 2 (again), soprano: verse 1 has no syllable for 5 notes, in the phrase from bar 1",
  ]
}

test "a syllable can't be carried across a rest" {
  (notation, lines) = each(("d : 0 | - : _r", "ʻo"), ("d : 0 | - : r", "ʻo_"))
  expect complaints(notation, lines)
    == ["bar 2, soprano: verse 1 has no syllable for _ to carry, since the voice was silent"]
}
