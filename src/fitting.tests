import ./reader
import ./syllables

// Writes a dot for a mark with no syllable, and a plus before a syllable that's left over.
fn fitted(notation: Str, verse: Str) -> Text {
  marks = reader.read_bars(notation).flat_map(bar => bar.marks)
  phrases = fit_verse(marks, verse.lines().map(line => syllables.split(line)))
  phrases
    .map(phrase => {
      under = phrase.placed.map(item => item.syllable else ".")
      ([under.join(" ")] + phrase.left_over).join(" +")
    })
    .join(" / ")
}

test "only a new note takes a syllable" {
  expect fitted("0 : d._r | m : - : _f | 0 : s", "a-lo-fa") == ". a- . lo- . . . fa"
}

test "a line that doesn't fit leaves the next in its place" {
  expect fitted("d : r / | m : f /", "a-lo-fa\nmā-lō") == "a- lo- +fa / mā- lō"
  expect fitted("d : r / | m : f /", "ʻo\nmā-lō") == "ʻo . / mā- lō"
}

test "with no breaths, the lines run on" {
  expect fitted("d : r | m : f", "ʻo\na-lo-fa") == "ʻo a- lo- fa"
}

test "a phrase of rests uses up no line" {
  expect fitted("0 / | d / | 0 / | r /", "ʻo\nle") == ". ʻo . / le"
}

test "too many lines, too few, and a silent voice" {
  expect fitted("d / | r /", "ʻo\nle\nmā-lō") == "ʻo / le +mā- +lō"
  expect fitted("d / | r / | m", "ʻo") == "ʻo / . / ."
  expect fitted("0 : 0", "mā-lō") == ". . +mā- +lō"
}
