// Prints generated hymns, most of which don't fit, and reads the page back as a singer would.
import ./helpers
import ./music { Sound }
import ./words

// Each x stands for a sound. The onsets are in hundredths of a beat.
table Rhythm | pattern: Str | onsets: Str {
  whole      | "x"          | "0"
  halves     | "x.x"        | "0 50"
  thirds     | "x,x,x"      | "0 33 67"
  early      | "x,x.x"      | "0 25 50"
  late       | "x.x,x"      | "0 50 75"
  quarters   | "x,x.x,x"    | "0 25 50 75"
}

table Syllable | typed: Str {
  short        | "e"
  long         | "mā-"
  combined     | "lo\u{304}"
  glottal      | "Faʻa-"
  quoted       | "‘a\u{304}u,"
}

data Beat { rhythm: Rhythm, sounds: [Sound; 4] }
type Beats = List<Beat> where 1 <= it.size <= 3
type Tune = List<Beats> where 1 <= it.size <= 4
type Lyric = List<Syllable> where it.size >= 1

data Event { bar: Int, time: Int, sound: Sound }

fn compose(tune: Tune) -> (Text, List<Event>) {
  var notation = "", events = List<Event>()
  for bar, beats_in_bar in tune {
    for count, beat in beats_in_bar {
      notation.add(if count == 0 { "|" } else { ":" })
      dividers = beat.rhythm.pattern.split('x').list()
      for at, onset in beat.rhythm.onsets.words().filter_map(word => word.to_int()) {
        notation.add("{dividers[at]}{beat.sounds[at].written()}")
        events.push(Event { bar, time: count * 100 + onset, sound: beat.sounds[at] })
      }
    }
  }

  (notation, events)
}

data Token { system: Int, column: Int, text: Text }

// Reads one row of every system, counting no room for a combining macron.
fn tokens(page: [Text], row: Int, separators: Str) -> List<Token> {
  var found = List<Token>()
  for system, text in page {
    var column = 0, is_new = true
    for char in (text.split('\n').get(row) else panic("a row is missing")).chars {
      is_separator = separators.chars.has(char)
      if not is_separator {
        if is_new { found.push(Token { system, column, text: "" }) }
        found[found.size - 1].text.push_char(char)
      }

      is_new = is_separator
      if char != '\u{304}' { column += 1 }
    }
  }

  found
}

// After the title's three lines, each system has nine rows and a blank line.
fn systems_in(text: Str) -> List<Text> {
  lines = text.split('\n').filter(line => not line.starts_with("!"))
  lines[3..].chunks(10).map(rows => rows.join("\n"))
}

test "the printed page keeps time and loses no syllable" (
  tunes: [Tune; 4],
  lyric: Lyric,
  width: u8,
) {
  composed = tunes.map(tune => compose(tune))
  typed: List<Text> = lyric.map(syllable => syllable.typed)
  read_back = words.read_words("title: Pese\nbeats: 2\n\n{typed.join(" ")}")
  parts = helpers.parts_of(composed.map(voice => voice.0[..]))
  hymn = Hymn { heading: read_back.heading, parts, verses: read_back.verses }
  text = Sheet(hymn, hymn.verses[0], width).text

  // A dash with no punctuation before it only shows that a note goes on.
  page = systems_in(text.replace(" -", "  "))
  var everyone = List<(Event, Token)>()
  for voice, part in parts {
    events = composed[voice].1
    notes = tokens(page, 1 + 2 * voice, " |:.,SATB")
    expect notes.map(note => note.text) == events.map(event => event.sound.written())

    var expected = List<Token>()
    for at, event in events {
      everyone.push((event, notes[at]))
      if event.sound is :note(_) {
        expected.push(Token { ..notes[at], text: typed.get(expected.size) else "?" })
      }
    }

    expect tokens(page, 2 + 2 * voice, " ") == expected
    if expected.size < typed.size {
      left_over = typed[expected.size..].join(" ")
      expect text.contains("{part.voice.name}: verse 1 has no note for \"{left_over}\"")
    }
  }

  for (event, token) in everyone {
    for (other, its) in everyone {
      expect ((event.bar, event.time) < (other.bar, other.time))
        == ((token.system, token.column) < (its.system, its.column))
    }
  }

  // Only a system of one bar may be wider than the page.
  for system in page {
    row = system.lines()[1]
    expect row.size <= width or row.count("|") == 2
  }
}
