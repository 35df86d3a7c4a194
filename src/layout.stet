// Lays out a hymn's bars in systems, with the words of one verse or several under each voice.
import unicode
import ./columns { Cell }
import ./fitting { Placed }
import ./hymn { Hymn, Misfit }
import ./music { Mark, Voice }
import ./punctuation
import ./underlay { Underlay }
import ./words { Heading }

// One voice's share of a system: a row of notes, and a row of words for each verse.
pub data Stave { voice: Voice, notes: Text, words: List<Text> }

// One bar, or several that go side by side. Its rows have no margin yet.
pub data System { numbers: Text, staves: List<Stave> }

// The label stands in the margin.
pub data Row { label: Text = "", text: Text }

// How the syllables are printed.
pub type Wording = as_typed | bare

// `underlays` has a list for each verse, with one for each voice. `room` is the page's width
// without its margin.
pub fn systems(
  hymn: Hymn,
  underlays: [List<Underlay>],
  misfits: [Misfit],
  room: Int,
  wording: Wording,
) -> List<System> {
  var flagged = Set<Int>()
  for misfit in misfits {
    for position in misfit.first..=misfit.last { flagged.add(position) }
  }

  bar_count = hymn.parts.map(part => part.bars.size).max() else panic("a hymn has voices")
  bars = List.filled_by(bar_count, position => {
    flag = if flagged.has(position) { " !" } else { "" }
    staves = draw_bar(hymn, underlays, position, wording)
    System { numbers: "{bar_label(hymn, position)}{flag} ", staves }
  })

  fill_systems(bars, blank_staves(hymn, underlays.size), room)
}

// `words` has the rows to print beneath each voice's notes.
pub fn System.text(self, words: [List<Row>], margin: Int) -> Text {
  var rows: List<Row> = [Row { text: @numbers }]
  for at, stave in @staves {
    rows.push(Row { label: stave.voice.letter, text: stave.notes })
    rows.extend(words[at])
  }

  rows.map(row => "{"{row.label.pad_end(margin)}{row.text}".trim_end()}").join("\n")
}

// The caption says which verses the page has, as in "Verse 2" or "3 verses".
pub fn page(heading: Heading, caption: Str, take printed: List<Text>, misfits: [Misfit]) -> Text {
  key = if heading.key is some(name) { ", key {name}" } else { "" }
  meter = "{heading.meter.beats.with_noun("beat", "beats")} in a bar"
  var paragraphs: List<Text> = ["{heading.title}\n{caption}{key}, {meter}"]
  paragraphs.append(printed)
  if not misfits.is_empty() {
    paragraphs.push("! " + misfits.map(misfit => misfit.message()).join("\n! "))
  }

  paragraphs.join("\n\n")
}

// Voices whose repeats differ are at different bars, and then each of those is named.
fn bar_label(hymn: Hymn, position: Int) -> Text {
  var labels = List<Text>()
  for part in hymn.parts {
    if part.bars.get(position) is some(sung) { labels.push_unique(sung.visit.label()) }
  }

  labels.join("/")
}

fn blank_staves(hymn: Hymn, verse_count: Int) -> List<Stave> {
  hymn.parts.map(part => Stave {
    voice: part.voice,
    notes: "",
    words: List.filled(verse_count, ""),
  })
}

// Widths are as they're seen, since a macron may be a character that takes no room.
fn width_of(staves: [Stave]) -> Int {
  var width = 0
  for stave in staves {
    width = max(width, unicode.display_width(stave.notes))
    for row in stave.words { width = max(width, unicode.display_width(row)) }
  }

  width
}

// Adds to the right of every row, padded to this width so that what comes next starts level too.
fn add_beside(edit staves: List<Stave>, right: [Stave], width: Int) {
  for at, edit stave in staves {
    stave.notes.add(unicode.pad_end(right[at].notes, width))
    for verse, edit row in stave.words { row.add(unicode.pad_end(right[at].words[verse], width)) }
  }
}

fn draw_bar(
  hymn: Hymn,
  underlays: [List<Underlay>],
  position: Int,
  wording: Wording,
) -> List<Stave> {
  // A voice that has ended has no marks.
  marks: List<List<Mark>> = hymn.parts.map(part => part.bars.get(position)?.bar.marks else [])
  lined_up = columns.line_up(marks)

  // Each column is drawn over the one before, and then added to the bar with a space after it.
  var bar = blank_staves(hymn, underlays.size), drawn = blank_staves(hymn, underlays.size)
  for at, column in lined_up {
    for voice, edit stave in drawn {
      cell = column.cells[voice]
      stave.notes = draw_note(cell, column.tick, marks[voice])
      if columns.is_breath_at(lined_up, at, voice, marks[voice]) { stave.notes.add(" /") }
      for verse, edit row in stave.words {
        row = if cell is :begins(index) {
          draw_word(underlays[verse][voice].bars[position][index], wording)
        } else {
          ""
        }
      }
    }

    add_beside(edit bar, drawn, width_of(drawn) + 1)
  }

  bar
}

fn draw_note(cell: Cell, tick: Int, marks: [Mark]) -> Text {
  match cell {
    :begins(index) => "{divider(tick)}{marks[index].sound.written()}"
    :goes_on(index) => if marks[index].sound is :rest { "" } else { " -" }
    :ended => if tick == 0 { "|" } else { "" }
  }
}

// A note begins with its bar line or other divider, so a space puts the word under its name.
fn draw_word(item: Placed, wording: Wording) -> Text {
  syllable = item.syllable else return if item.mark.sound is :note(_) { " ?" } else { "" }
  match wording {
    :as_typed => " {syllable}"
    :bare => " {punctuation.bare(syllable)}"
  }
}

fn divider(tick: Int) -> Str {
  if tick == 0 { return "|" }
  within_beat = tick % music.ticks_per_beat
  if within_beat == 0 { ":" } else if within_beat == music.ticks_per_beat / 2 { "." } else { "," }
}

// Fills each system with as many bars as fit before its closing bar line. A bar is never cut in
// two.
fn fill_systems(bars: [System], blank: [Stave], room: Int) -> List<System> {
  var filled = List<System>(), used = 0
  for bar in bars {
    width = max(unicode.display_width(bar.numbers), width_of(bar.staves))
    if filled.is_empty() or used + width >= room {
      filled.push(System { numbers: "", staves: blank })
      used = 0
    }

    edit system = filled[filled.size - 1]
    system.numbers.add(unicode.pad_end(bar.numbers, width))
    add_beside(edit system.staves, bar.staves, width)
    used += width
  }

  for edit system in filled {
    for edit stave in system.staves { stave.notes.add("|") }
  }

  filled
}
