// One voice's bars with one verse's words under them, and the bars where those words don't fit.
import ./fitting { Phrase, Placed }
import ./hymn { Misfit, Part, SungBar }
import ./syllables
import ./words { Verse }

pub data Underlay { bars: List<List<Placed>>, misfits: List<Misfit> }

pub fn Underlay.new(part: Part, verse: Verse) -> Underlay {
  claim every bar in result.bars {
    every item in bar {
      if item.mark.sound is :rest { item.syllable is none }
    }
  }

  // Each bar has its own notes.
  claim result.bars.size == part.bars.size
  claim every at, bar in result.bars { bar.map(item => item.mark) == part.bars[at].bar.marks }

  // The phrases have all of the voice's syllables in order, and the bars have what they placed.
  claim phrases_of(part, verse).flat_map(phrase => fitting.words_of(phrase))
    == words.syllables_for(verse.lines, part.voice)
  claim result.bars.flat_map(bar => bar)
    == phrases_of(part, verse).flat_map(phrase => phrase.placed)

  // The rest are quoted.
  claim every phrase in phrases_of(part, verse) {
    phrase.left_over.is_empty() or any misfit in result.misfits { quotes(misfit, part, phrase) }
  }

  // So where nothing is named, the whole verse is under the notes.
  claim if result.misfits.is_empty() {
    fitting.syllables_in(result.bars.flat_map(bar => bar))
      == words.syllables_for(verse.lines, part.voice)
  }

  phrases = phrases_of(part, verse)
  placed = phrases.flat_map(phrase => phrase.placed)

  // `positions` has the position of each mark's bar.
  var positions = List<Int>()
  for at, sung in part.bars { positions.grow_by(sung.bar.marks.size, at) }

  var misfits = List<Misfit>(), start = 0
  for done, phrase in phrases {
    invariant every earlier in phrases[..done] {
      earlier.left_over.is_empty() or any misfit in misfits { quotes(misfit, part, earlier) }
    }

    end = start + phrase.placed.size
    if miscount(part, verse, phrase, positions[start..end]) is some(misfit) { misfits.push(misfit) }
    start = end
  }

  for at in carries_from_silence(placed) {
    reason = "verse {verse.number} has no syllable for _ to carry, since the voice was silent"
    misfits.push(part.misfit(positions[at], positions[at], reason))
  }

  bars = into_bars(placed, part.bars.map(sung => sung.bar.marks.size))
  proof marks_in_order(phrases)
  proof same_bars(bars, part.bars)
  proof if misfits.is_empty() { all_placed(phrases) }
  Underlay { bars, misfits }
}

fn phrases_of(part: Part, verse: Verse) -> List<Phrase> {
  fitting.fit_verse(part.bars.flat_map(sung => sung.bar.marks), verse.lines_for(part.voice))
}

spec fn quotes(misfit: Misfit, part: Part, phrase: Phrase) -> Bool {
  misfit.message.contains(part.voice.name) and misfit.message.contains(phrase.left_over.join(" "))
}

fn into_bars(placed: [Placed], sizes: [Size]) -> List<List<Placed>> {
  require placed.size == sizes.sum()
  claim result.flat_map(bar => bar) == placed
  claim result.map(bar => bar.size) == sizes

  var bars = List<List<Placed>>(), start = 0
  for at, size in sizes {
    invariant start == sizes[..at].sum() and 0 <= start <= placed.size
    invariant bars.flat_map(bar => bar) == placed[..start]

    bars.push(placed[start..start + size])
    start += size
  }

  bars
}

// Names the bars where a phrase's notes or words run out. The slip itself may be anywhere in the
// phrase, so the message also says where that began.
fn miscount(part: Part, verse: Verse, phrase: Phrase, positions: [Int]) -> Misfit? {
  claim phrase.left_over.is_empty() or (result is some(misfit) and quotes(misfit, part, phrase))

  var note_bars = List<Int>(), wordless_bars = List<Int>()
  for at, item in phrase.placed {
    if item.mark.sound is not :note(_) { continue }
    note_bars.push(positions[at])
    if item.syllable is none { wordless_bars.push(positions[at]) }
  }

  // A voice that only rests has no note to point to.
  begins = note_bars.first() else positions[0]
  ends = note_bars.last() else begins
  (first, reason) = if wordless_bars.first() is some(first_wordless) {
    (first_wordless, "has no syllable for {wordless_bars.size.with_noun("note", "notes")}")
  } else if not phrase.left_over.is_empty() {
    (ends, "has no note for \"{phrase.left_over.join(" ")}\"")
  } else {
    return none
  }

  since = if begins == first {
    ""
  } else {
    ", in the phrase from bar {part.bars[begins].visit.label()}"
  }

  part.misfit(first, ends, "verse {verse.number} {reason}{since}")
}

// Finds the marks where an underscore, in the notes or the words, follows a rest or nothing at all.
fn carries_from_silence(placed: [Placed]) -> List<Int> {
  var found = List<Int>(), is_silent = true
  for at, item in placed {
    match item.mark.sound {
      :hold => {}
      :rest => is_silent = true
      :note(_) | :carried(_) => {
        in_words = item.syllable is some(syllable) and syllables.is_carry(syllable)
        if is_silent and (in_words or item.mark.sound is :carried(_)) { found.push(at) }
        is_silent = false
      }
    }
  }

  found
}

proof fn marks_in_order(phrases: [Phrase]) {
  claim phrases.flat_map(phrase => phrase.placed).map(item => item.mark)
    == phrases.flat_map(phrase => fitting.marks_of(phrase))

  if not phrases.is_empty() { marks_in_order(phrases[..phrases.size - 1]) }
}

proof fn all_placed(phrases: [Phrase]) {
  require every phrase in phrases { phrase.left_over.is_empty() }
  claim fitting.syllables_in(phrases.flat_map(phrase => phrase.placed))
    == phrases.flat_map(phrase => fitting.words_of(phrase))

  if not phrases.is_empty() { all_placed(phrases[..phrases.size - 1]) }
}

proof fn same_bars(bars: [List<Placed>], sung_bars: [SungBar]) {
  require bars.size == sung_bars.size
  require every at, bar in bars { bar.size == sung_bars[at].bar.marks.size }
  require bars.flat_map(bar => bar).map(item => item.mark)
    == sung_bars.flat_map(sung => sung.bar.marks)
  claim every at, bar in bars { bar.map(item => item.mark) == sung_bars[at].bar.marks }

  if bars.is_empty() { return }
  last = bars.size - 1
  prove bars[..last].flat_map(bar => bar).map(item => item.mark) + bars[last].map(item => item.mark)
    == sung_bars[..last].flat_map(sung => sung.bar.marks) + sung_bars[last].bar.marks
  same_bars(bars[..last], sung_bars[..last])
}
