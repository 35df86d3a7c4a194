// The lemmas that carry what is proved of phrases over to bars.
part of underlay

proof fn placed_on_notes(phrases: [Phrase], bars: [List<Placed>]) {
  require bars.flat_map(bar => bar) == phrases.flat_map(phrase => phrase.placed)
  claim every bar in bars { only_notes_sing(bar) }
}

proof fn marks_in_order(phrases: [Phrase]) {
  claim phrases.flat_map(phrase => phrase.placed).map(item => item.mark)
    == phrases.flat_map(phrase => fitting.marks_of(phrase))

  if not phrases.is_empty() { marks_in_order(phrases[..phrases.size - 1]) }
}

proof fn all_placed(phrases: [Phrase]) {
  require every phrase in phrases { phrase.left_over.is_empty() }
  claim fitting.syllables_in(phrases.flat_map(phrase => phrase.placed))
    == phrases.flat_map(phrase => fitting.words_of(phrase))

  if not phrases.is_empty() { all_placed(phrases[..phrases.size - 1]) }
}

proof fn same_bars(bars: [List<Placed>], sung_bars: [SungBar]) {
  require bars.size == sung_bars.size
  require every at, bar in bars { bar.size == sung_bars[at].bar.marks.size }
  require bars.flat_map(bar => bar).map(item => item.mark)
    == sung_bars.flat_map(sung => sung.bar.marks)
  claim every at, bar in bars { bar.map(item => item.mark) == sung_bars[at].bar.marks }

  if bars.is_empty() { return }
  last = bars.size - 1
  same_bars(bars[..last], sung_bars[..last])
}

proof fn contains_inner(outer: [u8], middle: [u8], inner: [u8]) {
  require outer.contains(middle), middle.contains(inner)
  claim outer.contains(inner)
}

proof fn contains_middle(whole: [u8], before: [u8], middle: [u8], after: [u8]) {
  require whole == before + middle + after
  claim whole.contains(middle)
}
