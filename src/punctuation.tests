import ./spellings { glottal_stops, single_quotes }
import ./syllables { split }

fn bare_line(line: Str) -> Text { split(line).map(syllable => bare(syllable)).join(" ") }

test "a bare syllable has no punctuation, wherever that stood" {
  for sign in ".,:;…?!()[]\{}\"“”„«»‹›¡¿*/\\&#%@§·\u{2033}\u{201f}‿―、".chars {
    expect bare("{sign}m{sign}{sign}ā{sign}-{sign}") == "mā-"
  }
}

test "a bare syllable keeps its hyphens, dashes and underscores, and digits and symbols" {
  expect bare_line("“A-men!” _, lo_-fa") == "A- men _ lo _- fa"
  dash = each("-", "\u{2010}", "\u{2011}", "\u{2012}", "\u{2013}", "\u{2014}")
  expect bare_line("{dash} Ie,{dash}sū{dash}") == "{dash}Ie{dash} sū{dash}"
  expect bare("(a+2~)") == "a+2~"
}

test "a bare syllable keeps every way to type a glottal stop or a long vowel" {
  stop = each(glottal_stops)
  vowel = each("ā", "a\u{304}", "Ō", "â", "a¯", "aˉ", "a^")
  expect bare_line("“{stop}{vowel}, f{vowel}{stop}{vowel}! ({vowel}{stop})")
    == "{stop}{vowel} f{vowel}{stop}{vowel} {vowel}{stop}"
  expect bare_line("fa{stop}-a fa-{stop}a fa-{stop}-a fa_{stop}-a")
    == "fa{stop}- a fa- {stop}a fa-{stop}- a fa _{stop}- a"
}

test "a single quote goes where punctuation parts it from its word" {
  quote = each(single_quotes)
  expect bare_line("{quote}“A-men!”{quote} e,{quote} _.{quote}") == "A- men e _"
  expect bare_line("{quote}{quote}Ia") == "{quote}Ia"
}
