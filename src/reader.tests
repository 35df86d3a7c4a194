fn lengths_in(beat: Str) -> List<Int> { read_bars(beat)[0].marks.map(mark => Int(mark.ticks)) }

test "punctuation divides a beat" {
  expect lengths_in("d") == [12]
  expect lengths_in("d . r") == [6, 6]
  expect lengths_in("d,r,m") == [4, 4, 4]
  expect lengths_in("d,r.m") == [3, 3, 6]
  expect lengths_in("d.r,m") == [6, 3, 3]
  expect lengths_in("d,r.m,f") == [3, 3, 3, 3]
  expect read_bars("d.,r") == read_bars("d.-,r")
}

test "notes, carried notes, holds, rests and breaths" {
  expect read_bars("fe1 : _d' : - / : 0")[0].marks == [
    Mark { sound: :note(Pitch { degree: :fe, octave: :low }) },
    Mark { sound: :carried(Pitch { degree: :d, octave: :high }) },
    Mark { sound: :hold, has_breath: true },
    Mark { sound: :rest },
  ]
}

test "a sound reads back as it's written" (sound: Sound) {
  expect read_sound(sound.written()) == sound
}

test "repeat signs and endings" {
  expect read_bars("|: d | [1 r :| [2 m ||: f :|").map(bar => bar.signs) == [
    Signs { starts_repeat: true },
    Signs { ends_repeat: true, ending: :first },
    Signs { ending: :second },
    Signs { starts_repeat: true, ends_repeat: true },
  ]
}

test "a double bar is two bar lines that touch" {
  (lines, is_double) = each(
    ("|", false),
    ("|\n|", false),
    ("| \r\n\n |", false),
    (":|:", false),
    ("||", true),
    ("|||", true),
    ("||\n|", true),
    ("|\n||", true),
    (":||:", true),
  )
  expect read_bars("| d {lines} r | m ||").map(bar => bar.follows_double_bar)
    == [false, is_double, false]
}

test "layout doesn't matter" {
  notation = each("| d : r |\r\n| m ||\r\n", "\u{feff}d:r|m", "d\n: r |\n\n\tm")
  expect read_bars(notation) == read_bars("d : r | m")
}

test "a mistake names its bar" {
  expect read_bars(" \n") fails Unreadable { bar: 1, mistake: :no_notes }
  expect read_bars("d | | r") fails Unreadable { bar: 2, mistake: :blank }
  expect read_bars("d | r : : m") fails Unreadable { bar: 2, mistake: :blank }
  expect read_bars("d | r.") fails Unreadable { bar: 2, mistake: :blank }
  expect read_bars("d || r | x") fails Unreadable { bar: 3, mistake: :not_a_note("x") }
  expect read_bars("d r") fails Unreadable { bar: 1, mistake: :not_a_note("d r") }
  expect read_bars("d.r.m") fails Unreadable { bar: 1, mistake: :bad_division("d.r.m") }
  expect read_bars("s,") fails Unreadable { bar: 1, mistake: :bad_division("s,") }
}

test "a colon that touches no bar line isn't a repeat sign" {
  expect read_bars(each(":d |", "| d:", "| : d |")) fails Unreadable { bar: 1, mistake: :blank }
}

table Blank | typed: Str | breaks_line: Bool {
  space     | " "        | false
  tab       | "\t"       | false
  lf        | "\n"       | true
  cr_lf     | "\r\n"     | true
  cr        | "\r"       | true
}

type Gap = List<Blank> where it.size >= 1
type Gaps = List<Gap> where it.size >= 1

fn type_gap(gap: Gap) -> Text { gap.map(blank => blank.typed).join("") }

test "a quotation has a space for each gap, and a hint if it spans lines" (
  inside: Gaps,
  around: Gap,
) {
  (word, complaint) =
    each(("d", "isn't a note"), ("d.r", "doesn't divide a beat into halves, thirds or quarters"))
  typed = word + inside.map(gap => type_gap(gap) + word).join("")
  quoted = word + " {word}".repeat(inside.size)
  spans_lines = inside.any(gap => gap.any(blank => blank.breaks_line))
  hint = if spans_lines { " (is a bar line missing?)" } else { "" }

  _ = read_bars("m |{type_gap(around)}{typed}{type_gap(around)}: f") catch e {
    expect e.message() == "bar 2: \"{quoted}\" {complaint}{hint}"
    return
  }

  panic("the notation was accepted")
}
