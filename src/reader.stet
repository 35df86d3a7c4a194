// Reads one voice's notation. This replaces the reader in legacy/voices.py.
import ./music { Bar, Degree, Ending, Mark, Octave, Pitch, Signs, Sound, Ticks }

const spaces = ascii_set(" \t\r\n")
const line_breaks = ascii_set("\r\n")
const dividers = ascii_set(".,")

pub type Mistake = no_notes | blank | not_a_note(Text) | bad_division(Text)

// Bars are numbered from 1, as they're written.
pub data Unreadable { bar: Int, mistake: Mistake }

pub fn Unreadable.message(self) -> Text {
  reason = match @mistake {
    :no_notes => "there are no notes"
    :blank => "a note is missing (write 0 for a rest)"
    :not_a_note(text) => about(text, "isn't a note")
    :bad_division(text) => about(text, "doesn't divide a beat into halves, thirds or quarters")
  }

  "bar {@bar}: {reason}"
}

// Quotes the notation on one line.
fn about(text: Str, complaint: Str) -> Text {
  quoted = text.split_in(spaces).filter(word => not word.is_empty()).join(" ")
  hint = if text.bytes.find_in(line_breaks) is none { "" } else { " (is a bar line missing?)" }
  "\"{quoted}\" {complaint}{hint}"
}

pub fn read_bars(notation: Str) -> List<Bar> {
  claim if succeeds {
    not result.is_empty() and every bar in result { is_whole_beats(bar.marks) }
  }

  pieces = notation.trim_prefix("\u{feff}").trim_chars(spaces).split('|').list()
  var bars = List<Bar>(), follows_double_bar = false
  for at, piece in pieces {
    if at > 0 and piece.is_empty() { follows_double_bar = true }
    if is_between_bars(piece) { continue }
    bar = read_bar(piece, follows_line: at > 0, precedes_line: at < pieces.size - 1) catch mistake {
      fail Unreadable { bar: bars.size + 1, mistake }
    }

    bars.push(Bar { ..bar, follows_double_bar })
    follows_double_bar = false
  }

  if bars.is_empty() { fail Unreadable { bar: 1, mistake: :no_notes } }
  bars
}

// `Bar.beats` rounds down, so it would miss part of a beat.
spec fn is_whole_beats(marks: [Mark]) -> Bool {
  not marks.is_empty() and marks.sum(mark => Int(mark.ticks)) % music.ticks_per_beat == 0
}

// There's no bar between two bar lines that touch, or where one ends a line and the other begins
// the next.
fn is_between_bars(piece: Str) -> Bool {
  piece.is_empty() or (piece.has('\n') and piece.trim_chars(spaces).is_empty())
}

// A colon is a repeat sign only where it touches a bar line.
fn read_bar(piece: Str, follows_line: Bool, precedes_line: Bool) -> Bar {
  claim if succeeds { is_whole_beats(result.marks) }

  var text = piece
  starts_repeat = follows_line and text.starts_with(":")
  if starts_repeat { text = text.trim_prefix(":") }
  ends_repeat = precedes_line and text.ends_with(":")
  if ends_repeat { text = text.trim_suffix(":") }
  (ending, beats) = cut_ending(text.trim_chars(spaces))

  var marks = List<Mark>()
  for beat in beats.split(':') { marks.append(read_beat(beat.trim_chars(spaces))) }
  Bar { marks, signs: Signs { starts_repeat, ends_repeat, ending } }
}

fn cut_ending(text: Str) -> (Ending?, Str) {
  if text.strip_prefix("[1") is some(beats) { return (:first, beats) }
  if text.strip_prefix("[2") is some(beats) { return (:second, beats) }
  (none, text)
}

fn read_beat(beat: Str) -> List<Mark> {
  claim if succeeds { result.sum(mark => Int(mark.ticks)) == music.ticks_per_beat }

  in_full = beat.replace(".,", ".-,")
  lengths = note_lengths(in_full.bytes.filter(byte => dividers.has(byte)))
    else fail Mistake.bad_division(beat)

  var marks = List<Mark>()
  for at, text in in_full.split_in(dividers).list() {
    marks.push(read_mark(text.trim_chars(spaces), lengths[at]))
  }

  marks
}

fn note_lengths(punctuation: [u8]) -> List<Ticks>? {
  claim if result is some(lengths) {
    lengths.size == punctuation.size + 1 and lengths.sum() == music.ticks_per_beat
  }

  match punctuation {
    [] => [12]
    ['.'] => [6, 6]
    [',', ','] => [4, 4, 4]
    [',', '.'] => [3, 3, 6]
    ['.', ','] => [6, 3, 3]
    [',', '.', ','] => [3, 3, 3, 3]
    else => none
  }
}

fn read_mark(text: Str, ticks: Ticks) -> Mark {
  if text.is_empty() { fail Mistake.blank }
  sound = read_sound(text.trim_suffix("/").trim_chars(spaces)) else fail Mistake.not_a_note(text)
  Mark { sound, ticks, has_breath: text.ends_with("/") }
}

fn read_sound(text: Str) -> Sound? {
  if text == "-" { return :hold }
  if text == "0" { return :rest }
  if text.strip_prefix("_") is some(pitch) { return :carried(try read_pitch(pitch)) }
  :note(try read_pitch(text))
}

fn read_pitch(text: Str) -> Pitch? {
  for octave in Octave.all {
    if text.strip_suffix(octave.suffix) is some(name) and Degree.from_name(name) is some(degree) {
      return Pitch { degree, octave }
    }
  }

  none
}
