// Prints generated hymns, most of which don't fit, and reads the page back as a singer would.
import ./drafts { Draft, Event, Rhythm, Syllable }
import ./findings
import ./helpers
import ./music { Sound, Voice }
import ./words

data Beat { rhythm: Rhythm, sounds: [Sound; 4] }
type Beats = List<Beat> where 1 <= it.size <= 3
type Tune = List<Beats> where 1 <= it.size <= 4
type Lyric = List<Syllable> where it.size >= 1

// `breaths` says which of the marks have one, and is gone round as often as it takes.
fn compose(tune: Tune, breaths: [Bool]) -> (Text, List<Event>) {
  var notation = "", events = List<Event>()
  for bar, beats_in_bar in tune {
    for count, beat in beats_in_bar {
      notation.add(if count == 0 { "|" } else { ":" })
      dividers = beat.rhythm.pattern.split('x').list()
      for at, onset in beat.rhythm.onsets.words().filter_map(word => word.to_int()) {
        has_breath = breaths[events.size % breaths.size]
        notation.add("{dividers[at]}{beat.sounds[at].written()}{if has_breath { "/" } else { "" }}")
        events.push(Event { bar, time: count * 100 + onset, sound: beat.sounds[at], has_breath })
      }
    }
  }

  (notation, events)
}

pub const between_notes = " |:.,/SATB"

pub data Token { system: Int, column: Int, text: Text }

// Reads one row of every system, counting no room for a combining macron.
pub fn tokens(page: [Text], row: Int, separators: Str) -> List<Token> {
  var found = List<Token>()
  for system, text in page {
    var column = 0, is_new = true
    for char in (text.split('\n').get(row) else panic("a row is missing")).chars {
      is_separator = separators.chars.has(char)
      if not is_separator {
        if is_new { found.push(Token { system, column, text: "" }) }
        found[found.size - 1].text.push_char(char)
      }

      is_new = is_separator
      if char != '\u{304}' { column += 1 }
    }
  }

  found
}

// After the title's three lines, each system has nine rows and a blank line.
pub fn systems_in(text: Str) -> List<Text> {
  lines = text.split('\n').filter(line => not line.starts_with("!"))
  lines[3..].chunks(10).map(rows => rows.join("\n"))
}

// Notes share a column if they begin together, and otherwise the earlier is printed first.
pub fn expect_in_time(everyone: [(Event, Token)]) {
  in_order = everyone.sorted_by(((event, _)) => (event.bar, event.time))
  for at in 1..in_order.size {
    (event, token) = in_order[at - 1]
    (next, its) = in_order[at]
    if (event.bar, event.time) == (next.bar, next.time) {
      expect (token.system, token.column) == (its.system, its.column)
    } else {
      expect (token.system, token.column) < (its.system, its.column)
    }
  }
}

// Only a system of one bar may be wider than the page.
fn expect_within(page: [Text], width: Int) {
  for system in page {
    row = system.lines()[1]
    expect row.size <= width or row.count("|") == 2
  }
}

// Each breath is one space after its mark and all of that mark's bare dashes, and there's no other.
pub fn expect_breaths(text: Str, voice: Int, events: [Event]) {
  page = systems_in(text)
  expect tokens(page, 2 + 2 * voice, " ").all(word => not word.text.has('/'))

  row = page.map(system => "{system.lines()[1 + 2 * voice][2..]}").join("")
  marks = row.split_in(ascii_set("|:.,")).map(mark => mark.trim()).filter(mark => mark != "")
  expect marks.size == events.size
  for at, event in events {
    expect marks[at].ends_with(" /") == event.has_breath
    shown = marks[at].trim_suffix(" /")
    expect shown == shown.trim()
    expect shown.replace(" -", "").trim() == event.sound.written()
  }
}

test "the printed page keeps time and loses no syllable" (
  tunes: [Tune; 4],
  lyric: Lyric,
  width: u8,
) {
  composed = tunes.map(tune => compose(tune, [false]))
  typed: List<Text> = lyric.map(syllable => syllable.typed)
  read_back = words.read_words("title: Pese\nbeats: 2\n\n{typed.join(" ")}")
  parts = helpers.parts_of(composed.map(voice => voice.0[..]))
  hymn = Hymn { heading: read_back.heading, parts, verses: read_back.verses }
  text = Sheet(hymn, hymn.verses[0], width).text

  // A dash with no punctuation before it only shows that a note goes on.
  page = systems_in(text.replace(" -", "  "))
  var everyone = List<(Event, Token)>()
  for voice, part in parts {
    events = composed[voice].1
    notes = tokens(page, 1 + 2 * voice, between_notes)
    expect notes.map(note => note.text) == events.map(event => event.sound.written())

    var expected = List<Token>()
    for at, event in events {
      everyone.push((event, notes[at]))
      if event.sound is :note(_) {
        expected.push(Token { ..notes[at], text: typed.get(expected.size) else "?" })
      }
    }

    expect tokens(page, 2 + 2 * voice, " ") == expected
    if expected.size < typed.size {
      left_over = typed[expected.size..].join(" ")
      expect text.contains("{part.voice.name}: verse 1 has no note for \"{left_over}\"")
    }
  }

  expect_in_time(everyone)
  expect_within(page, width)
}

type Breaths = List<Bool> where it.size >= 1

test "a breath may follow any mark, and the page still keeps time and its width" (
  tunes: [Tune; 4],
  breaths: Breaths,
  width: u8,
) {
  composed = tunes.map(tune => compose(tune, breaths))
  read_back = words.read_words("title: Pese\nbeats: 2\n\ne")
  parts = helpers.parts_of(composed.map(voice => voice.0[..]))
  hymn = Hymn { heading: read_back.heading, parts, verses: read_back.verses }
  text = Sheet(hymn, hymn.verses[0], width).text

  page = systems_in(text.replace(" -", "  "))
  var everyone = List<(Event, Token)>()
  for voice, (_, events) in composed {
    expect_breaths(text, voice, events)
    notes = tokens(page, 1 + 2 * voice, between_notes)
    for at, event in events { everyone.push((event, notes[at])) }
  }

  expect_in_time(everyone)
  expect_within(page, width)
}

fn sheet_of(draft: Draft, verse: Int, width: Int) -> Text? {
  read_back = words.read_words(try draft.words())
  scores = Voice.all.map(voice => draft.score(voice))
  parts = helpers.parts_of(scores.map(score => score.notation[..]))
  hymn = Hymn { heading: read_back.heading, parts, verses: read_back.verses }
  Sheet(hymn, hymn.verses[verse - 1], width).text
}

test "each voice's own words are under its notes, through breaths, repeats and endings" (
  draft: Draft,
  width: u8,
) {
  for verse in 1..=drafts.verse_count {
    text = sheet_of(draft, verse, width) else return
    expect text.starts_with(
      "{drafts.title}\nVerse {verse}, key Bb, {draft.beats} beats in a bar\n\n"
    )

    page = systems_in(text.replace(" -", "  "))
    var everyone = List<(Event, Token)>()
    for row, voice in Voice.all {
      score = draft.score(voice)
      notes = tokens(page, 1 + 2 * row, between_notes)
      expect notes.map(note => note.text) == score.events.map(event => event.sound.written())
      for at, event in score.events { everyone.push((event, notes[at])) }
      expect_breaths(text, row, score.events)

      var expected = List<Token>()
      for phrase in draft.sung(voice, verse) {
        for at, note in phrase.notes {
          expected.push(Token { ..notes[note], text: phrase.syllables.get(at) else "?" })
        }

        if phrase.syllables.size > phrase.notes.size {
          left_over = phrase.syllables[phrase.notes.size..].join(" ")
          expect text.contains("{voice.name}: verse {verse} has no note for \"{left_over}\"")
        }
      }

      expect tokens(page, 2 + 2 * row, " ") == expected
    }

    expect_in_time(everyone)
  }
}

// Reads what's over each bar, which runs from its bar line to the next.
pub fn headings(page: [Text]) -> List<Text> {
  var found = List<Text>()
  for system in page {
    rows = system.lines()
    var start = 2
    for bar in rows[1].trim_suffix("|")[3..].split('|') {
      end = start + 1 + bar.size
      found.push(rows[0].pad_end(end)[start..end].trim())
      start = end
    }
  }

  found
}

test "just the bars that don't fit get a !, and each reason names its bars and voice" (
  draft: Draft,
  width: u8,
) {
  scores = Voice.all.map(voice => draft.score(voice))
  for verse in 1..=drafts.verse_count {
    text = sheet_of(draft, verse, width) else return
    expected = findings.expected(draft, verse)
    named =
      text.lines().filter_map(line => line.strip_prefix("! ")).map(line => "{line.cut(':').0}")
    expect named.sorted() == expected.map(finding => finding.name).sorted()

    printed = headings(systems_in(text))
    expect printed.size == scores.map(score => score.turns.size).max()
    for at, heading in printed {
      var labels = List<Text>()
      for score in scores {
        if score.turns.get(at) is some(turn) { labels.push_unique(turn.label()) }
      }

      is_named = expected.any(finding => finding.first <= at <= finding.last)
      expect heading == labels.join("/") + if is_named { " !" } else { "" }
    }
  }
}

test "punctuation shows where in the beat a note falls, and a dash that it goes on" {
  read_back = words.read_words("title: Pese\nbeats: 2\n\ne")
  parts = helpers.parts_of(["d,_r,_m : _d,_r._m,_f", "d : -", "0 : d"])
  hymn = Hymn { heading: read_back.heading, parts, verses: read_back.verses }
  rows = Sheet(hymn, hymn.verses[0], 80).text.lines()
  expect rows[4] == "S |d ,_r ,_m :_d ,_r ._m ,_f |"
  expect rows[6] == "A |d  -   -  :-   -   -   -  |"
  expect rows[8] == "T |0         :d   -   -   -  |"
}
