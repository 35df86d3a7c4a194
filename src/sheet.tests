// Prints generated hymns, most of which don't fit, and reads the page back as a singer would.
import ./drafts { Beat, Draft, Event, Syllable }
import ./findings
import ./helpers { hymn_of, hymn_txt }
import ./music { Voice }
import ./pages {
  Token, between_notes, expect_breaths, expect_in_time, headings, reasons, systems_in, tokens,
}

type Beats = List<Beat> where 1 <= it.size <= 3
type Melody = List<Beats> where 1 <= it.size <= 4
type Lyric = List<Syllable> where it.size >= 1

// One voice's notation and its marks, in bars of any length.
fn type_melody(melody: Melody) -> (Text, List<Event>) {
  var notation = "", events = List<Event>()
  for bar, beats in melody {
    (text, in_bar) = drafts.type_bar(beats, is_loose: true)
    notation.add("| {text} ")
    events.append(in_bar.map(event => Event { ..event, bar }))
  }

  (notation, events)
}

fn without_breaths(melody: Melody) -> Melody {
  melody.map(beats => beats.map(beat => Beat { ..beat, breaths: [false; 4] }))
}

// Only a system of one bar may be wider than the page.
fn expect_within(page: [Text], width: Int) {
  for system in page {
    row = system.lines()[1]
    expect row.size <= width or row.count("|") == 2
  }
}

test "the printed page keeps time and loses no syllable" (
  melodies: [Melody; 4],
  lyric: Lyric,
  width: u8,
) {
  voices = melodies.map(melody => type_melody(without_breaths(melody)))
  typed: List<Text> = lyric.map(syllable => syllable.typed)
  hymn = hymn_of(voices.map(voice => voice.0), hymn_txt(typed.join(" ")))
  text = Sheet(hymn, hymn.verses[0], width).text

  // A dash with no punctuation before it only shows that a note goes on.
  page = systems_in(text.replace(" -", "  "))
  var everyone = List<(Event, Token)>()
  for voice, part in hymn.parts {
    events = voices[voice].1
    notes = tokens(page, 1 + 2 * voice, between_notes)
    expect notes.map(note => note.text) == events.map(event => event.sound.written())

    var expected = List<Token>()
    for at, event in events {
      everyone.push((event, notes[at]))
      if event.sound is :note(_) {
        expected.push(Token { ..notes[at], text: typed.get(expected.size) else "?" })
      }
    }

    expect tokens(page, 2 + 2 * voice, " ") == expected
    if expected.size < typed.size {
      left_over = typed[expected.size..].join(" ")
      expect text.contains("{part.voice.name}: verse 1 has no note for \"{left_over}\"")
    }
  }

  expect_in_time(everyone)
  expect_within(page, width)
}

test "a breath may follow any mark, and the page still keeps time and its width" (
  melodies: [Melody; 4],
  width: u8,
) {
  voices = melodies.map(melody => type_melody(melody))
  hymn = hymn_of(voices.map(voice => voice.0), hymn_txt("e"))
  text = Sheet(hymn, hymn.verses[0], width).text

  page = systems_in(text.replace(" -", "  "))
  var everyone = List<(Event, Token)>()
  for voice, (_, events) in voices {
    expect_breaths(text, voice, events)
    notes = tokens(page, 1 + 2 * voice, between_notes)
    for at, event in events { everyone.push((event, notes[at])) }
  }

  expect_in_time(everyone)
  expect_within(page, width)
}

fn sheet_of(draft: Draft, verse: Int, width: Int) -> Text? {
  hymn = hymn_of(draft.tune(), try draft.words())
  Sheet(hymn, hymn.verses[verse - 1], width).text
}

test "each voice's own words are under its notes, through breaths, repeats and endings" (
  draft: Draft,
  width: u8,
) {
  for verse in 1..=drafts.verse_count {
    text = sheet_of(draft, verse, width) else return
    expect text.starts_with(
      "{drafts.title}\nVerse {verse}, key Bb, {draft.beats} beats in a bar\n\n"
    )

    page = systems_in(text.replace(" -", "  "))
    var everyone = List<(Event, Token)>()
    for row, voice in Voice.all {
      score = draft.score(voice)
      notes = tokens(page, 1 + 2 * row, between_notes)
      expect notes.map(note => note.text) == score.events.map(event => event.sound.written())
      for at, event in score.events { everyone.push((event, notes[at])) }
      expect_breaths(text, row, score.events)

      var expected = List<Token>()
      for phrase in draft.sung(voice, verse) {
        for at, note in phrase.notes {
          expected.push(Token { ..notes[note], text: phrase.syllables.get(at) else "?" })
        }

        if phrase.syllables.size > phrase.notes.size {
          left_over = phrase.syllables[phrase.notes.size..].join(" ")
          expect text.contains("{voice.name}: verse {verse} has no note for \"{left_over}\"")
        }
      }

      expect tokens(page, 2 + 2 * row, " ") == expected
    }

    expect_in_time(everyone)
  }
}

test "just the bars that don't fit get a !, and each reason names its bars and voice" (
  draft: Draft,
  width: u8,
) {
  scores = Voice.all.map(voice => draft.score(voice))
  for verse in 1..=drafts.verse_count {
    text = sheet_of(draft, verse, width) else return
    expected = findings.expected(draft, verse)
    named = reasons(text).map(reason => "{reason.cut(':').0}")
    expect named.sorted() == expected.map(finding => finding.name).sorted()

    printed = headings(systems_in(text))
    expect printed.size == scores.map(score => score.turns.size).max()
    for at, heading in printed {
      var labels = List<Text>()
      for score in scores {
        if score.turns.get(at) is some(turn) { labels.push_unique(turn.label()) }
      }

      is_named = expected.any(finding => finding.first <= at <= finding.last)
      expect heading == labels.join("/") + if is_named { " !" } else { "" }
    }
  }
}

test "punctuation shows where in the beat a note falls, and a dash that it goes on" {
  hymn = hymn_of(["d,_r,_m : _d,_r._m,_f", "d : -", "0 : d"], hymn_txt("e"))
  rows = Sheet(hymn, hymn.verses[0], 80).text.lines()
  expect rows[4] == "S |d ,_r ,_m :_d ,_r ._m ,_f |"
  expect rows[6] == "A |d  -   -  :-   -   -   -  |"
  expect rows[8] == "T |0         :d   -   -   -  |"
}
