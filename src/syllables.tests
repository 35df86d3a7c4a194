import ./spellings { glottal_stops }

test "hyphens and spaces divide syllables" {
  expect split(" Faʻa-fe-tai  i\u{a0}le\tA\u{2011}tu-a, ")
    == ["Faʻa-", "fe-", "tai", "i", "le", "A\u{2011}", "tu-", "a,"]
  expect split(" ").is_empty()
}

test "an underscore takes a note, on either side of a hyphen" {
  expect split("a-lo_-fa__") == ["a-", "lo", "_-", "fa", "_", "_"]
  expect split("a-lo-_fa _ , e") == ["a-", "lo-", "_", "fa", "_,", "e"]
}

test "punctuation takes no note" {
  expect split("\" A - lo--fa ! \"") == ["\"A-", "lo--", "fa!\""]
  expect split("‘fa_’ le") == ["‘fa", "_’", "le"]
}

test "every way to type a glottal stop or a long vowel is kept" {
  stop = each(glottal_stops)
  vowel = each("ā", "a\u{304}", "Ō", "â")
  expect split("{stop}{vowel} fa-{stop}{vowel} i {stop}u-a {stop}")
    == ["{stop}{vowel}", "fa-", "{stop}{vowel}", "i", "{stop}u-", "a{stop}"]
}
