// Lays out a hymn's bars in systems, with the words of one verse or several under each voice.
import unicode
import ./columns { Cell }
import ./fitting { Placed }
import ./hymn { Hymn, Misfit }
import ./music { Mark, Voice }
import ./punctuation
import ./underlay { Underlay }
import ./words { Heading }

// One voice's share of a system: a row of notes, and a row of words for each verse.
pub data Stave { voice: Voice, notes: Text, words: List<Text> }

// The bars that go side by side. Its rows have no margin yet.
pub data System { numbers: Text, staves: List<Stave> }

// The label stands in the margin.
pub data Row { label: Text = "", text: Text }

// How the syllables are printed.
pub type Wording = as_typed | bare

// Each verse has an underlay for each voice. `room` is the page's width without its margin.
pub fn systems(
  hymn: Hymn,
  verses: [List<Underlay>],
  misfits: [Misfit],
  room: Int,
  wording: Wording,
) -> List<System> {
  var flagged = Set<Int>()
  for misfit in misfits {
    for position in misfit.first..=misfit.last { flagged.add(position) }
  }

  bar_count = hymn.parts.map(part => part.bars.size).max() else panic("a hymn has voices")
  bars = List.filled_by(bar_count, position => {
    flag = if flagged.has(position) { " !" } else { "" }
    draw_bar("{bar_label(hymn, position)}{flag}", verses, position, wording)
  })

  fill_systems(bars, room).map(system => into_staves(system, hymn, verses.size))
}

// `words` has the rows to print beneath each voice's notes.
pub fn System.text(self, words: [List<Row>], margin: Int) -> Text {
  var rows: List<Row> = [Row { text: @numbers }]
  for at, stave in @staves {
    rows.push(Row { label: stave.voice.letter, text: stave.notes })
    rows.extend(words[at])
  }

  rows.map(row => "{"{row.label.pad_end(margin)}{row.text}".trim_end()}").join("\n")
}

// `verses` says which verses the page has.
pub fn page(heading: Heading, verses: Str, take printed: List<Text>, misfits: [Misfit]) -> Text {
  key = if heading.key is some(name) { ", key {name}" } else { "" }
  meter = "{heading.meter.beats.with_noun("beat", "beats")} in a bar"
  var paragraphs: List<Text> = ["{heading.title}\n{verses}{key}, {meter}"]
  paragraphs.append(printed)
  if not misfits.is_empty() {
    paragraphs.push("! " + misfits.map(misfit => misfit.message()).join("\n! "))
  }

  paragraphs.join("\n\n")
}

// Voices whose repeats differ are at different bars, and then each of those is named.
fn bar_label(hymn: Hymn, position: Int) -> Text {
  var labels = List<Text>()
  for part in hymn.parts {
    if part.bars.get(position) is some(sung) { labels.push_unique(sung.visit.label()) }
  }

  labels.join("/")
}

// A row for bar numbers, and then for each voice a row of notes and each verse's row of words.
type Block { rows: List<Text> }

// Widths are as they're seen, since a macron may be a character that takes no room.
fn Block.width(self) -> Int { @rows.map(row => unicode.display_width(row)).max() else 0 }

// Adds a block on the right, padded so that the next one starts level too.
fn Block.add(edit self, right: Block, gap: Int = 0) {
  width = right.width() + gap
  for at, row in right.rows { @rows[at].add(unicode.pad_end(row, width)) }
}

fn draw_bar(label: Str, verses: [List<Underlay>], position: Int, wording: Wording) -> Block {
  // Every verse has the same notes, and a voice that has ended has none.
  marks: List<List<Mark>> =
    verses[0].map(voice => voice.bars.get(position).map(bar => bar.map(item => item.mark)) else [])
  var bar = Block { rows: List.filled(1 + marks.size * (1 + verses.size), "") }
  lined_up = columns.line_up(marks)
  for at, column in lined_up {
    var rows: List<Text> = [""]
    for voice, cell in column.cells {
      breath = if columns.is_breath_at(lined_up, at, voice, marks[voice]) { " /" } else { "" }
      rows.push(draw_note(cell, column.tick, marks[voice]) + breath)
      for verse in verses {
        rows.push(
          if cell is :begins(index) {
            draw_word(verse[voice].bars[position][index], wording)
          } else {
            ""
          }
        )
      }
    }

    bar.add(Block { rows }, gap: 1)
  }

  bar.rows[0] = "{label} "
  bar
}

fn draw_note(cell: Cell, tick: Int, marks: [Mark]) -> Text {
  match cell {
    :begins(index) => "{divider(tick)}{marks[index].sound.written()}"
    :goes_on(index) => if marks[index].sound is :rest { "" } else { " -" }
    :ended => if tick == 0 { "|" } else { "" }
  }
}

fn draw_word(item: Placed, wording: Wording) -> Text {
  syllable = item.syllable else return if item.mark.sound is :note(_) { " ?" } else { " " }
  match wording {
    :as_typed => " {syllable}"
    :bare => " {punctuation.bare(syllable)}"
  }
}

fn divider(tick: Int) -> Str {
  if tick == 0 { return "|" }
  within_beat = tick % music.ticks_per_beat
  if within_beat == 0 { ":" } else if within_beat == music.ticks_per_beat / 2 { "." } else { "," }
}

// Fills each system with as many bars as fit before its closing bar line. A bar is never cut in
// two.
fn fill_systems(bars: [Block], room: Int) -> List<Block> {
  empty = Block { rows: List.filled(bars[0].rows.size, "") }
  var done = List<Block>(), system = empty, width = 0
  for at, bar in bars {
    if at > 0 and width + bar.width() >= room {
      done.push(replace(edit system, empty))
      width = 0
    }

    system.add(bar)
    width += bar.width()
  }

  done + [system]
}

fn into_staves(system: Block, hymn: Hymn, verse_count: Int) -> System {
  var staves = List<Stave>()
  for at, rows in system.rows[1..].chunks(1 + verse_count) {
    staves.push(Stave { voice: hymn.parts[at].voice, notes: "{rows[0]}|", words: rows[1..] })
  }

  System { numbers: system.rows[0], staves }
}
