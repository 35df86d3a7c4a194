import ./hymn { Part }
import ./music { Voice }
import ./reader

// Gives the notations to the voices, from the soprano down.
pub fn parts_of(notations: [Str]) -> List<Part> {
  var parts = List<Part>()
  for at, notation in notations {
    parts.push(Part.unfolded(Voice.all[at], reader.read_bars(notation)))
  }

  parts
}

// The text of a hymn.txt that has these verses.
pub fn hymn_txt(verses: Str, beats: Int = 2, pickup: Int = 0) -> Text {
  pickup_line = if pickup > 0 { "pickup: {pickup}\n" } else { "" }
  "title: Pese\nbeats: {beats}\n{pickup_line}\n{verses}"
}
