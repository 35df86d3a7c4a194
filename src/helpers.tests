// Builds hymns for the tests, with the program's own readers.
import ./hymn { Hymn, Part }
import ./music { Voice }
import ./reader
import ./words { read_words }

// `typed` is the whole of hymn.txt.
pub fn hymn_of(tune: [Text], typed: Str) -> Hymn {
  words = read_words(typed)
  parts = parts_of(tune.map(notation => notation[..]))
  Hymn { heading: words.heading, parts, verses: words.verses }
}

// Gives the notations to the voices, from the soprano down.
pub fn parts_of(notations: [Str]) -> List<Part> {
  var parts = List<Part>()
  for at, notation in notations {
    parts.push(Part.unfolded(Voice.all[at], reader.read_bars(notation)))
  }

  parts
}

// The text of a hymn.txt that has these verses.
pub fn hymn_txt(verses: Str, beats: Int = 2, pickup: Int = 0) -> Text {
  pickup_line = if pickup > 0 { "pickup: {pickup}\n" } else { "" }
  "title: Pese\nbeats: {beats}\n{pickup_line}\n{verses}"
}
