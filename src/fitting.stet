// Puts a verse's syllables under one voice's notes.
import ./music { Mark }

pub data Placed { mark: Mark, syllable: Text? }

// The marks from one breath to the next with their words, and any syllables that got no note.
pub type Phrase { pub readonly placed: List<Placed>, pub readonly left_over: List<Text> }
  // No syllable is on a rest, a hold or a carried note.
  claim every item in @placed {
    if item.syllable is not none { item.mark.sound is :note(_) }
  }

  // A syllable is left over only when every note has one.
  claim @left_over.is_empty() or every item in @placed {
    if item.mark.sound is :note(_) { item.syllable is not none }
  }

pub spec fn syllables_in(placed: [Placed]) -> [Text] { placed.filter_map(item => item.syllable) }
pub spec fn words_of(phrase: Phrase) -> [Text] { syllables_in(phrase.placed) + phrase.left_over }
pub spec fn marks_of(phrase: Phrase) -> [Mark] { phrase.placed.map(item => item.mark) }

// Each line goes to its own phrase, so that a slip in one doesn't shift the rest of the verse. The
// last phrase takes all the lines that remain, which for a voice with no breaths is the whole
// verse.
pub fn fit_verse(marks: [Mark], lines: [List<Text>]) -> List<Phrase> {
  // No syllable or note is dropped, added, changed or moved out of order.
  claim result.flat_map(phrase => words_of(phrase)) == lines.flat_map(line => line)
  claim result.flat_map(phrase => marks_of(phrase)) == marks

  ends = phrase_ends(marks)
  var phrases = List<Phrase>(), start: Size = 0, next_line: Size = 0
  for at, end in ends {
    invariant start == if at == 0 { 0 } else { ends[at - 1] }
    invariant start <= marks.size and next_line <= lines.size
    invariant phrases.flat_map(phrase => words_of(phrase))
      == lines[..next_line].flat_map(line => line)
    invariant phrases.flat_map(phrase => marks_of(phrase)) == marks[..start]

    if next_line < lines.size {
      phrases.push(fit_phrase(marks[start..end], lines[next_line]))
      next_line += 1
    } else {
      phrases.push(fit_phrase(marks[start..end], []))
    }

    start = end
  }

  phrases.push(fit_phrase(marks[start..], lines[next_line..].flat_map(line => line)))
  phrases
}

// Returns where each phrase but the last ends, which is at the first new note after a breath. So a
// voice that rests through a phrase uses up no line.
fn phrase_ends(marks: [Mark]) -> List<Size> {
  claim every end in result { end < marks.size }
  claim every at in 1..result.size { result[at - 1] < result[at] }

  var ends = List<Size>(), has_sung = false, has_breathed = false
  for at, mark in marks {
    if mark.sound is :note(_) {
      if has_sung and has_breathed { ends.push(at) }
      has_sung = true
      has_breathed = false
    }

    if mark.has_breath { has_breathed = true }
  }

  ends
}

fn fit_phrase(marks: [Mark], syllables: [Text]) -> Phrase {
  claim words_of(result) == syllables
  claim marks_of(result) == marks

  var placed = List<Placed>(), used: Size = 0
  for mark in marks {
    if mark.sound is :note(_) and used < syllables.size {
      placed.push(Placed { mark, syllable: syllables[used] })
      used += 1
    } else {
      placed.push(Placed { mark, syllable: none })
    }
  }

  Phrase { placed, left_over: syllables[used..] }
}
