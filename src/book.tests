// Prints generated hymns, and reads each verse back off the page to set it against its own sheet.
import unicode
import ./drafts { Draft }
import ./findings
import ./helpers { hymn_of, hymn_txt }
import ./music { Voice }
import ./pages { reasons, without_reasons }
import ./sheet { Sheet }
import ./words

// Each voice sings the draft's first verse or its second, and the verses go round these choices. So
// two voices may agree in one verse and not in another. Ten verses need a wider margin.
data Picks { size: Int, choices: List<[Bool; 4]> } where 1 <= size <= 12 and 1 <= choices.size <= 3

fn picked_hymn(draft: Draft, picks: Picks) -> Hymn? {
  typed = hymn_of(draft.tune(), try draft.words())
  verses = List.filled_by(picks.size, at => {
    var lines = List<words.Line>()
    for row, voice in Voice.all {
      chosen = typed.verses[if picks.choices[at % picks.choices.size][row] { 0 } else { 1 }]
      for syllables in chosen.lines_for(voice) {
        lines.push(words.Line { voices: [voice], syllables })
      }
    }

    words.Verse { number: at + 1, lines }
  })

  Hymn { ..typed, verses }
}

fn margin_for(verse_count: Int) -> Int {
  if verse_count < 10 { 2 } else { 3 }
}

// Cuts the page into systems. Each begins with the row above the soprano's notes.
fn read_systems(page: Str, verse_count: Int) -> List<List<Row>> {
  margin = margin_for(verse_count)
  lines = pages.music_lines(page)
  var systems = List<List<Row>>()
  for at, line in lines {
    if lines.get(at + 1) is some(next) and next.starts_with("S") {
      if at > 0 { expect systems[systems.size - 1].pop() == Row { text: "" } }
      systems.push([])
    }

    padded = line.pad_end(margin)
    systems[systems.size - 1].push(Row {
      label: padded[..margin].trim_end(),
      text: padded[margin..],
    })
  }

  if not reasons(page).is_empty() { expect systems[systems.size - 1].pop() == Row { text: "" } }
  systems
}

fn is_notes(row: Row) -> Bool { row.text.starts_with("|") }

fn find_notes(system: [Row], voice: Voice) -> Int {
  system.find_where(row => row.label == voice.letter) else panic("every voice has its notes")
}

// The rows from here to the next row of notes.
fn words_from(rows: [Row]) -> List<Row> { rows[..rows.find_where(is_notes) else rows.size] }

// What a singer reads for each verse: the first words beneath their notes.
fn first_words(system: [Row], voice: Voice, verse_count: Int) -> List<Text> {
  below = system[find_notes(system, voice)..]
  rows =
    words_from(below[below.find_where(row => not is_notes(row)) else panic("there are words")..])
  if rows.size == 1 and rows[0].label == "" { return List.filled(verse_count, rows[0].text) }
  expect rows.map(row => row.label) == List.filled_by(verse_count, at => "{at + 1}")
  rows.map(row => row.text)
}

// Copies one verse off the page, in the form of a sheet.
fn as_sheet(systems: [List<Row>], verse: Int, verse_count: Int) -> Text {
  var text = "title\nverse"
  for system in systems {
    text.add("\n\n  {system[0].text}")
    for voice in Voice.all {
      text.add("\n{voice.letter} {system[find_notes(system, voice)].text}")
      text.add("\n  {first_words(system, voice, verse_count)[verse]}")
    }
  }

  text
}

// Each of a voice's notes and bare dashes, with the word beneath it. No word is under anything
// else.
fn sung(text: Str, voice: Int) -> List<(Text, Text?)> {
  page = pages.systems_in(text)
  under = pages.tokens(page, 2 + 2 * voice, " ")
  pairs = pages.tokens(page, 1 + 2 * voice, pages.between_notes).map(note => {
    (
      note.text,
      under.first_where(word => (word.system, word.column) == (note.system, note.column))?.text,
    )
  })

  expect pairs.count(pair => pair.1 is not none) == under.size
  pairs
}

test "the first words beneath a voice's notes are those of each verse's own sheet" (
  draft: Draft,
  picks: Picks,
  width: u8,
) {
  hymn = picked_hymn(draft, picks) else return
  systems = read_systems(Book(hymn, width).text, picks.size)
  for at, verse in hymn.verses {
    own = Sheet(hymn, verse, width).text
    copied = as_sheet(systems, at, picks.size)
    for voice in 0..4 { expect sung(copied, voice) == sung(own, voice) }
  }
}

test "the page prints no row that its two rules leave out, and fills its width" (
  draft: Draft,
  picks: Picks,
  width: u8,
) {
  hymn = picked_hymn(draft, picks) else return
  margin = margin_for(picks.size)
  systems = read_systems(Book(hymn, width).text, picks.size)
  for at, system in systems {
    for row, voice in Voice.all {
      read = first_words(system, voice, picks.size)
      is_as_next =
        Voice.all.get(row + 1) is some(next) and first_words(system, next, picks.size) == read
      printed = words_from(system[find_notes(system, voice) + 1..]).map(each => each.label)
      if is_as_next {
        expect printed.is_empty()
      } else {
        expect (printed == [""]) == (Set.of(read).size == 1)
      }
    }

    // Only a lone bar may be too wide, and the next bar wouldn't have fitted.
    notes = system[1].text
    expect margin + notes.size <= width or notes.count("|") == 2
    if systems.get(at + 1) is some(next) {
      expect margin + notes.size + 1 + next[1].text[1..].cut('|').0.size > width
    }
  }
}

test "the page keeps time, shows each breath, and has a ! wherever a sheet does" (
  draft: Draft,
  picks: Picks,
  width: u8,
) {
  hymn = picked_hymn(draft, picks) else return
  text = Book(hymn, width).text
  copied = as_sheet(read_systems(text, picks.size), 0, picks.size)
  page = pages.systems_in(copied.replace(" -", "  "))
  var everyone = List<(drafts.Event, pages.Token)>()
  for row, voice in Voice.all {
    events = draft.score(voice).events
    pages.expect_breaths(copied, row, events)
    notes = pages.tokens(page, 1 + 2 * row, pages.between_notes)
    for at, event in events { everyone.push((event, notes[at])) }
  }

  pages.expect_in_time(everyone)

  sheets = hymn.verses.map(verse => Sheet(hymn, verse, width).text)
  on_sheets = sheets.map(own => pages.headings(pages.systems_in(own)))
  expect pages.headings(page) == List.filled_by(on_sheets[0].size, bar => {
    is_named = on_sheets.any(headings => headings[bar].ends_with(" !"))
    "{on_sheets[0][bar].trim_suffix(" !")}{if is_named { " !" } else { "" }}"
  })

  expect reasons(text) == findings.listed_together(sheets.map(own => reasons(own)))
}

fn rows_of(tune: [Text], verses: Str) -> List<Text> {
  Book(hymn_of(tune, hymn_txt(verses)), 80).text.lines()[4..].map(line => "{line}")
}

test "rows differ by a ?, a _, a macron's spelling or the columns of their words" {
  expect rows_of(["d : r", "d : 0"], "a")[..4] == ["S |d :r |", "   a  ?", "A |d :0 |", "   a"]
  expect rows_of(["d : r", "d : _r"], "[S] a_\n[A] a")
    == ["S |d :r  |", "   a  _", "A |d :_r |", "   a"]
  expect rows_of(["d : 0", "0 : d"], "a") == ["S |d :0 |", "   a", "A |0 :d |", "      a"]
  expect rows_of(["d : -"], "\u{101}\n\na\u{304}") == ["S |d :- |", "1  \u{101}", "2  a\u{304}"]
}

table Sign | typed: Str {
  nothing  | ""
  comma    | ","
  question | "?"
  ellipsis | "…"
  quote    | "“"
  several  | "!\")"
}

type Signs = List<Sign> where it.size >= 1

// Replaces the hymn's commas with these signs, which go round, on both sides of every syllable.
fn punctuated(take hymn: Hymn, signs: Signs) -> Hymn {
  var count = 0
  for edit verse in hymn.verses {
    for edit line in verse.lines {
      for edit syllable in line.syllables {
        (before, after) = (signs[count % signs.size], signs[(count + 1) % signs.size])
        syllable = "{before.typed}{syllable.replace(",", "")}{after.typed}"
        count += 1
      }
    }
  }

  hymn
}

test "bare words are laid out as if they had no punctuation, and are quoted with it" (
  draft: Draft,
  picks: Picks,
  signs: Signs,
  width: u8,
) {
  hymn = picked_hymn(draft, picks) else return
  (typed, plain) = (punctuated(hymn, signs), punctuated(hymn, [:nothing]))
  page = Book(typed, width, :bare).text
  expect without_reasons(page) == without_reasons(Book(plain, width).text)
  expect reasons(page) == reasons(Book(typed, width).text)
  for at, verse in typed.verses {
    own = Sheet(typed, verse, width, :bare).text
    expect without_reasons(own) == without_reasons(Sheet(plain, plain.verses[at], width).text)
    expect reasons(own) == reasons(Sheet(typed, verse, width).text)
  }
}

test "each bare syllable is under the same note as with its punctuation, and the same bars get !" (
  draft: Draft,
  picks: Picks,
  signs: Signs,
  width: u8,
) {
  hymn = punctuated(picked_hymn(draft, picks) else return, signs)
  bare_page = read_systems(Book(hymn, width, :bare).text, picks.size)
  typed_page = read_systems(Book(hymn, width).text, picks.size)
  for at, verse in hymn.verses {
    expect_only_signs_go(as_sheet(bare_page, at, picks.size), as_sheet(typed_page, at, picks.size))
    expect_only_signs_go(Sheet(hymn, verse, width, :bare).text, Sheet(hymn, verse, width).text)
  }
}

fn expect_only_signs_go(bare: Str, typed: Str) {
  expect pages.headings(pages.systems_in(bare)) == pages.headings(pages.systems_in(typed))
  for voice in 0..4 {
    expect sung(bare, voice)
      == sung(typed, voice).map(((note, word)) => (note, word.map(text => without_signs(text))))
  }
}

// A ? by itself stands for a missing syllable.
fn without_signs(word: Str) -> Text {
  if word == "?" { return word }
  unicode.split_where(word, char => char is ',' | '?' | '…' | '“' | '!' | '"' | ')').join("")
}
