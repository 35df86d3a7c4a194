import ./reader

fn order(notation: Str) -> List<Int> {
  unfold(reader.read_bars(notation).map(bar => bar.signs)).map(visit => visit.index + 1)
}

test "repeats and endings" {
  expect order("d | r") == [1, 2]
  expect order("d | r :| m") == [1, 2, 1, 2, 3]
  expect order("d |: r :| m") == [1, 2, 2, 3]
  expect order("d :| r :|: m :|") == [1, 1, 2, 2, 3, 3]
  expect order("|: d | [1 r | m :| [2 f | s") == [1, 2, 3, 1, 4, 5]
}

test "signs that don't pair up are refused" {
  expect order("d |: r") fails BadSign { index: 1, mistake: :unclosed }
  expect order("|: d |: r :| m :|") fails BadSign { index: 0, mistake: :unclosed }
  expect order("d | [1 r") fails BadSign { index: 1, mistake: :open_ending }
  expect order("d | [1 r |: m :|") fails BadSign { index: 1, mistake: :open_ending }
  expect order("d | [1 r | [1 m :|") fails BadSign { index: 1, mistake: :open_ending }
  expect order("d :| [2 r") fails BadSign { index: 1, mistake: :stray_ending }
}

type Few = Int where 0 <= it <= 3
data Section { lead_in: Few, repeated: Few, first_ending: Few } where repeated > 0

test "a tune built from sections is sung section by section" (sections: List<Section>) {
  var bars = List<Signs>(), expected = List<Visit>()
  for section in sections {
    start = bars.size + section.lead_in
    ending = start + section.repeated
    end = ending + section.first_ending
    for index in bars.size..end { expected.push(Visit { index }) }
    for index in start..ending { expected.push(Visit { index, is_again: true }) }

    bars.grow_to(end, Signs {})
    bars[start].starts_repeat = true
    bars[end - 1].ends_repeat = true
    if ending < end { bars[ending].ending = :first }
  }

  expect unfold(bars) == expected
}

test "a first ending may be all of its repeat, and a second may begin the next" {
  expect order("d |: [1 r :| [2 m") == [1, 2, 3]
  expect order("d | [1 r :| [2 m | f :|") == [1, 2, 1, 3, 4, 3, 4]
}
