// Draws the hymn-book page: the notes once, with every verse's words beneath.
import ./checking
import ./hymn { Hymn, Misfit }
import ./layout { Row, Stave }
import ./underlay { Underlay }

pub data Book { text: Text, misfits: List<Misfit> }

pub fn Book.new(hymn: Hymn, page_width: Int) -> Book {
  misfits = checking.misfits(hymn)
  underlays = hymn.verses.map(verse => hymn.parts.map(part => Underlay(part, verse)))
  margin = "{hymn.verses.size}".size + 1
  printed = layout.systems(hymn, underlays, misfits, page_width - margin).map(system => {
    system.text(List.filled_by(system.staves.size, at => rows_beneath(system.staves, at)), margin)
  })

  verses = hymn.verses.size.with_noun("verse", "verses")
  Book { text: layout.page(hymn.heading, verses, printed, misfits), misfits }
}

// Returns the words to print beneath one voice's notes. Singers read the first words that they come
// to, and a row with no number is for every verse.
fn rows_beneath(staves: [Stave], at: Int) -> List<Row> {
  words = staves[at].words
  if staves.get(at + 1) is some(next) and next.words == words { return [] }
  if words.all(row => row == words[0]) { return [Row { text: words[0] }] }
  List.filled_by(words.size, verse => Row { label: "{verse + 1}", text: words[verse] })
}
