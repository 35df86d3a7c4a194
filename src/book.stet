// Draws the hymn-book page: the notes once, with every verse's words beneath.
import ./checking
import ./hymn { Hymn, Misfit }
import ./layout { Row, Stave, Wording }
import ./sheet { Sheet }
import ./underlay { Underlay }
import ./words { Verse }

pub data Book { text: Text, misfits: List<Misfit> }

pub fn Book.new(hymn: Hymn, page_width: Int, wording: Wording = :as_typed) -> Book {
  claim result.misfits == checking.misfits(hymn)

  misfits = checking.misfits(hymn)
  underlays = hymn.verses.map(verse => hymn.parts.map(part => Underlay(part, verse)))
  margin = "{hymn.verses.size}".size + 1
  printed = layout.systems(hymn, underlays, misfits, page_width - margin, wording)
    .map(system => { system.text(words_to_print(system.staves), margin) })

  caption = hymn.verses.size.with_noun("verse", "verses")
  Book { text: layout.page(hymn.heading, caption, printed, misfits), misfits }
}

// Nothing that a verse's sheet names is missing from the page's list, which is check's too.
pub proof fn names_what_sheets_do(hymn: Hymn, verse: Verse, page_width: Int, wording: Wording) {
  require hymn.verses.has(verse)
  require Sheet(hymn, verse, page_width, wording) returns _
    and Book(hymn, page_width, wording) returns _
  claim every misfit in Sheet(hymn, verse, page_width, wording).misfits {
    checking.covers(Book(hymn, page_width, wording).misfits, misfit)
  }
}

// Returns the rows to print beneath each voice's notes in one system.
fn words_to_print(staves: [Stave]) -> List<List<Row>> {
  // Whatever is left out, each voice reads its own words in every verse.
  claim result.size == staves.size
  claim every voice, stave in staves {
    every verse, own in stave.words { reads(result, voice, verse, own) }
  }

  printed = List.filled_by(staves.size, at => rows_beneath(staves, at))
  prove every voice, stave in staves {
    every verse, own in stave.words { reads(printed, voice, verse, own) }
  } by {
    reads_own_words(staves, printed, voice)
  }

  printed
}

fn rows_beneath(staves: [Stave], at: Int) -> List<Row> {
  words = staves[at].words
  if staves.get(at + 1) is some(next) and next.words == words { return [] }
  if words.all(row => row == words[0]) { return [Row { text: words[0] }] }
  List.filled_by(words.size, verse => Row { label: "{verse + 1}", text: words[verse] })
}

// Singers read the first words beneath their notes: one row with no number, or else their verse's.
spec fn reads(printed: [List<Row>], voice: Int, verse: Int, words: Text) -> Bool {
  decreases max(printed.size - voice, 0)

  rows = printed.get(voice) else return false
  if rows.is_empty() { return reads(printed, voice + 1, verse, words) }
  if rows.size == 1 and rows[0].label == "" { return rows[0].text == words }
  rows.get(verse) is some(row) and row.label == "{verse + 1}" and row.text == words
}

proof fn reads_own_words(staves: [Stave], printed: [List<Row>], voice: Int) {
  require 0 <= voice < staves.size and printed.size == staves.size
  require every at, rows in printed {
    rows_beneath(staves, at) returns _ and rows == rows_beneath(staves, at)
  }

  claim every verse, own in staves[voice].words { reads(printed, voice, verse, own) }

  if voice + 1 < staves.size { reads_own_words(staves, printed, voice + 1) }
}
