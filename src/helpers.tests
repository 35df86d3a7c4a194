import ./hymn { Part }
import ./music { Voice }
import ./reader

// Gives the notations to the voices, from the soprano down.
pub fn parts_of(notations: [Str]) -> List<Part> {
  var parts = List<Part>()
  for at, notation in notations {
    parts.push(Part.unfolded(Voice.all[at], reader.read_bars(notation)))
  }

  parts
}
