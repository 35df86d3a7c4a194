// Draws one verse's rehearsal sheet: a row of notes for each voice, with its words beneath.
import unicode
import ./beats
import ./columns { Cell }
import ./fitting { Placed }
import ./hymn { Hymn, Misfit }
import ./underlay { Underlay }
import ./words { Heading, Verse }
import ./music

pub data Sheet { text: Text, misfits: List<Misfit> }

pub fn Sheet.new(hymn: Hymn, verse: Verse, page_width: Int) -> Sheet {
  // The sheet has every misfit of the beats and of each voice's words.
  claim result.misfits
    == beats.misfits(hymn.parts, hymn.heading.meter)
      + hymn.parts.map(part => Underlay(part, verse)).flat_map(underlay => underlay.misfits)

  underlays = hymn.parts.map(part => Underlay(part, verse))
  word_misfits = underlays.flat_map(underlay => underlay.misfits)
  misfits = beats.misfits(hymn.parts, hymn.heading.meter) + word_misfits
  var flagged = Set<Int>()
  for misfit in misfits {
    for position in misfit.first..=misfit.last { flagged.add(position) }
  }

  bar_count = hymn.parts.map(part => part.bars.size).max() else panic("a hymn has voices")
  bars = List.filled_by(bar_count, position => {
    flag = if flagged.has(position) { " !" } else { "" }
    voices: List<List<Placed>> = underlays.map(underlay => underlay.bars.get(position) else [])
    draw_bar("{bar_label(hymn, position)}{flag}", voices)
  })

  var paragraphs: List<Text> = [title(hymn.heading, verse)]
  paragraphs.append(systems(margin(hymn), bars, page_width))
  if not misfits.is_empty() {
    paragraphs.push("! " + misfits.map(misfit => misfit.message()).join("\n! "))
  }

  Sheet { text: paragraphs.join("\n\n"), misfits }
}

fn title(heading: Heading, verse: Verse) -> Text {
  key = if heading.key is some(name) { ", key {name}" } else { "" }
  "{heading.title}\nVerse {verse.number}{key}, {heading.meter.beats.with_noun("beat", "beats")} in a bar"
}

// Voices whose repeats differ are at different bars, and then each of those is named.
fn bar_label(hymn: Hymn, position: Int) -> Text {
  var labels = List<Text>()
  for part in hymn.parts {
    if part.bars.get(position) is some(sung) { labels.push_unique(sung.visit.label()) }
  }

  labels.join("/")
}

// A row for bar numbers, and then a row of notes and a row of words for each voice.
type Block { rows: List<Text> }

// Widths are as they're seen, since a macron may be a character that takes no room.
fn Block.width(self) -> Int { @rows.map(row => unicode.display_width(row)).max() else 0 }

// Adds a block on the right, padded so that the next one starts level too.
fn Block.add(edit self, right: Block, gap: Int = 0) {
  width = right.width() + gap
  for at, row in right.rows { @rows[at].add(unicode.pad_end(row, width)) }
}

fn margin(hymn: Hymn) -> Block {
  var rows: List<Text> = ["  "]
  for part in hymn.parts { rows.append(["{part.voice.letter} ", "  "]) }
  Block { rows }
}

fn draw_bar(label: Str, voices: [List<Placed>]) -> Block {
  var bar = Block { rows: List.filled(1 + 2 * voices.size, "") }
  marks = voices.map(placed => placed.map(item => item.mark))
  lined_up = columns.line_up(marks)
  for at, column in lined_up {
    var rows: List<Text> = [""]
    for voice, cell in column.cells {
      (note, word) = draw_cell(cell, column.tick, voices[voice])
      breath = if columns.is_breath_at(lined_up, at, voice, marks[voice]) { " /" } else { "" }
      rows.append([note + breath, word])
    }

    bar.add(Block { rows }, gap: 1)
  }

  bar.rows[0] = "{label} "
  bar
}

fn draw_cell(cell: Cell, tick: Int, placed: [Placed]) -> (Text, Text) {
  match cell {
    :begins(index) => {
      item = placed[index]
      wordless = if item.mark.sound is :note(_) { "?" } else { "" }
      ("{divider(tick)}{item.mark.sound.written()}", " {item.syllable else wordless}")
    }
    :goes_on(index) => (if placed[index].mark.sound is :rest { "" } else { " -" }, "")
    :ended => (if tick == 0 { "|" } else { "" }, "")
  }
}

fn divider(tick: Int) -> Str {
  if tick == 0 { return "|" }
  within_beat = tick % music.ticks_per_beat
  if within_beat == 0 { ":" } else if within_beat == music.ticks_per_beat / 2 { "." } else { "," }
}

// Fills each system with as many bars as fit before its closing bar line. A bar is never cut in
// two.
fn systems(margin: Block, bars: [Block], page_width: Int) -> List<Text> {
  var done = List<Text>(), system = margin, width = margin.width()
  for at, bar in bars {
    if at > 0 and width + bar.width() >= page_width {
      done.push(close_system(replace(edit system, margin)))
      width = margin.width()
    }

    system.add(bar)
    width += bar.width()
  }

  done + [close_system(system)]
}

fn close_system(take system: Block) -> Text {
  for notes in 1..system.rows.size by 2 { system.rows[notes].add("|") }
  system.rows.map(row => row.trim_end()).join("\n")
}
