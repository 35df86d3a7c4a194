import ./music { Signs, Sound }

// These tests call the real Python, unless they set its answer.

table Divider   | text: Str {
  beat          | " : "
  half          | "."
  dotted        | ".,"
  bar           | " | "
  new_line      | " |\r\n| "
  double_bar    | " || "
  double_at_end | " ||\n| "
  double_begins | " |\n||: "
  repeat_start  | " |: "
  repeat_end    | " :| "
  first_ending  | " | [1 "
  second_ending | " :|[2"
  breath        | " / :"
  thirds        | ": d,r,m :"
  quarters      | ": d,r.m,f : d,r.m : d.r,m :"
}

fn written(steps: [(Divider, Sound)]) -> Text {
  var text = "d", is_divided = false
  for (divider, sound) in steps {
    divides = divider is :half | :dotted
    if divides and is_divided { text.add(" : d") }
    text.add("{divider.text}{sound.written()}")
    is_divided = divides
  }

  text
}

test "the readers agree on good notation" (steps: List<(Divider, Sound)>) {
  expect disagreements(written(steps)).is_empty()
}

const slips = " \t\r\n|:.,/_-0123['adeD\u{c}\u{b}\u{a0}\u{feff}ā"

test "the readers agree on mistyped notation" (steps: List<(Divider, Sound)>, place: u16) {
  text = written(steps)
  at = Int(place) % text.size
  for slip in slips.chars {
    for rest in [text[at..], text[at + 1..], ""] {
      // A failure means that both readers refused the same bar.
      lines = disagreements("{text[..at]}{slip}{rest}") catch _ { continue }
      expect lines.is_empty()
    }
  }
}

test "a difference in a note, a sign or the number of bars is named" {
  rest = Mark { sound: :rest }
  OldReader.read.answer_next(:bars([
    Bar { marks: [rest, rest] },
    Bar { marks: [rest], signs: Signs { ends_repeat: true } },
  ]))

  expect disagreements("0 : d.r | 0 | m") == [
    "bar 1: note 2 is 0 for 12/12 of a beat to the old reader, and d for 6/12 of a beat to the new one",
    "bar 2: the readers find different repeat signs",
    "the old reader ends at bar 2, and the new one at bar 3",
  ]
}

test "a lost double bar is named" {
  bar = Bar { marks: [Mark { sound: :rest }] }
  OldReader.read.answer_next(:bars([bar, bar]))
  expect disagreements("0 || 0") == ["bar 2: only one reader finds a double bar before it"]
}

test "it's a difference if only one reader refuses" {
  OldReader.read.answer_next(:refused_at(1))
  expect disagreements("d") == ["the old reader stops at bar 1, but the new one reads it all"]
  OldReader.read.answer_next(:bars([]))
  expect disagreements("x")
    == ["the old reader reads it all, but the new one stops at bar 1: \"x\" isn't a note"]
}

test "a lost breath or note is named" {
  OldReader.read.answer_next(:bars([Bar { marks: [Mark { sound: :rest }] }, Bar { marks: [] }]))
  expect disagreements("0 / | 0") == [
    "bar 1: note 1 is 0 for 12/12 of a beat to the old reader, and 0/ for 12/12 of a beat to the new one",
    "bar 2: note 1 is missing to the old reader, and 0 for 12/12 of a beat to the new one",
  ]
}
