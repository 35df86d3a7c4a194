// One voice's bars with one verse's words under them, and the bars where those words don't fit.
part proofs/underlay

import ./fitting { Phrase, Placed }
import ./hymn { Misfit, Part, SungBar, names }
import ./syllables
import ./words { Verse }

pub data Underlay { bars: List<List<Placed>>, misfits: List<Misfit> }

pub fn Underlay.new(part: Part, verse: Verse) -> Underlay {
  // No syllable is on a rest, a hold or a carried note.
  claim every bar in result.bars { only_notes_sing(bar) }

  // Each bar has its own notes.
  claim result.bars.size == part.bars.size
  claim every at, bar in result.bars { bar.map(item => item.mark) == part.bars[at].bar.marks }

  // The phrases have all of the voice's syllables in order, and the bars have what they placed.
  claim phrases_of(part, verse).flat_map(phrase => fitting.words_of(phrase))
    == words.syllables_for(verse.lines, part.voice)
  claim result.bars.flat_map(bar => bar)
    == phrases_of(part, verse).flat_map(phrase => phrase.placed)

  // The rest are quoted.
  claim every phrase in phrases_of(part, verse) {
    phrase.left_over.is_empty() or any misfit in result.misfits { quotes(misfit, part, phrase) }
  }

  // So where nothing is named, the whole verse is under the notes.
  claim if result.misfits.is_empty() {
    fitting.syllables_in(result.bars.flat_map(bar => bar))
      == words.syllables_for(verse.lines, part.voice)
  }

  // A bar is named if it has a note with no syllable.
  claim every at, bar in result.bars {
    every item in bar {
      not is_wordless(item) or any misfit in result.misfits { names(misfit, part, at) }
    }
  }

  // So is a bar with an underscore that has nothing to carry.
  claim every at, bar in result.bars {
    every offset in 0..bar.size {
      not is_stray_carry(result.bars.flat_map(each => each), marks_before(part, at) + offset)
        or any misfit in result.misfits { names(misfit, part, at) }
    }
  }

  // Nothing is named exactly when the words fit.
  claim result.misfits.is_empty()
    == (phrases_of(part, verse).all(phrase => is_exact(phrase))
      and carries_are_sound(result.bars.flat_map(bar => bar)))

  phrases = phrases_of(part, verse)
  placed = phrases.flat_map(phrase => phrase.placed)

  sizes: List<Size> = part.bars.map(sung => sung.bar.marks.size)
  positions = bar_positions(sizes)
  var misfits = miscounts(part, verse, phrases, positions)
  carries = carries_from_silence(placed)
  for done, at in carries {
    invariant every earlier in carries[..done] {
      0 <= earlier < positions.size
        and any misfit in misfits { names(misfit, part, positions[earlier]) }
    }

    invariant names_wordless(misfits, part, placed, positions)

    reason = "has no syllable for _ to carry, since the voice was silent"
    misfits.push(part.misfit(positions[at], positions[at], reason, :verse(verse.number)))
  }

  bars = into_bars(placed, sizes)
  proof placed_on_notes(phrases, bars)
  proof marks_in_order(phrases)
  proof same_bars(bars, part.bars)
  proof if misfits.is_empty() { all_placed(phrases) }
  Underlay { bars, misfits }
}

fn phrases_of(part: Part, verse: Verse) -> List<Phrase> {
  fitting.fit_verse(part.bars.flat_map(sung => sung.bar.marks), verse.lines_for(part.voice))
}

spec fn marks_before(part: Part, position: Int) -> Int {
  part.bars.map(sung => sung.bar.marks.size).first_items(max(position, 0)).sum()
}

spec fn quotes(misfit: Misfit, part: Part, phrase: Phrase) -> Bool {
  misfit.voice == part.voice and misfit.reason.contains(phrase.left_over.join(" "))
}

spec fn only_notes_sing(placed: [Placed]) -> Bool {
  every item in placed { item.syllable is none or item.mark.sound is :note(_) }
}

spec fn is_wordless(item: Placed) -> Bool { item.mark.sound is :note(_) and item.syllable is none }

spec fn is_exact(phrase: Phrase) -> Bool {
  phrase.left_over.is_empty() and every item in phrase.placed { not is_wordless(item) }
}

spec fn names_wordless(misfits: [Misfit], part: Part, placed: [Placed], positions: [Int]) -> Bool {
  placed.size <= positions.size and every at, item in placed {
    not is_wordless(item) or any misfit in misfits { names(misfit, part, positions[at]) }
  }
}

// Returns the position of each mark's bar, given how many marks each bar has.
fn bar_positions(sizes: [Size]) -> List<Int> {
  claim result.size == sizes.sum() and result.is_sorted()
  claim every at, size in sizes {
    every offset in 0..size { result.get(sizes[..at].sum() + offset) == at }
  }

  var positions = List<Int>()
  for at, size in sizes {
    invariant positions.is_sorted() and every position in positions { position < at }

    positions.grow_by(size, at)
  }

  positions
}

fn into_bars(placed: [Placed], sizes: [Size]) -> List<List<Placed>> {
  require placed.size == sizes.sum()
  claim result.flat_map(bar => bar) == placed
  claim result.map(bar => bar.size) == sizes
  claim every at, bar in result {
    every offset, item in bar { placed.get(sizes[..at].sum() + offset) == item }
  }

  var bars = List<List<Placed>>(), start = 0
  for at, size in sizes {
    invariant start == sizes[..at].sum() and 0 <= start <= placed.size
    invariant bars.flat_map(bar => bar) == placed[..start]

    bars.push(placed[start..start + size])
    start += size
  }

  bars
}

fn miscounts(part: Part, verse: Verse, phrases: [Phrase], positions: [Int]) -> List<Misfit> {
  proved require positions.is_sorted()
  claim every phrase in phrases {
    phrase.left_over.is_empty() or any misfit in result { quotes(misfit, part, phrase) }
  }

  claim names_wordless(result, part, phrases.flat_map(phrase => phrase.placed), positions)
  claim result.is_empty() == phrases.all(phrase => is_exact(phrase))

  var misfits = List<Misfit>(), start = 0
  for done, phrase in phrases {
    invariant start == phrases[..done].flat_map(earlier => earlier.placed).size

    end = start + phrase.placed.size
    if miscount(part, verse, phrase, positions[start..end]) is some(misfit) { misfits.push(misfit) }
    start = end
  }

  misfits
}

// Names the bars where a phrase's notes or words run out. The slip itself may be anywhere in the
// phrase, so the message also says where that began.
fn miscount(part: Part, verse: Verse, phrase: Phrase, positions: [Int]) -> Misfit? {
  proved require positions.size == phrase.placed.size and positions.is_sorted()
  claim phrase.left_over.is_empty() or (result is some(misfit) and quotes(misfit, part, phrase))
  claim (result is none) == is_exact(phrase)
  claim every at, item in phrase.placed {
    not is_wordless(item) or (result is some(misfit) and names(misfit, part, positions[at]))
  }

  var note_bars = List<Int>(), wordless_bars = List<Int>()
  for at, item in phrase.placed {
    invariant every bar in note_bars + wordless_bars { at > 0 and bar <= positions[at - 1] }
    invariant every past in 0..at {
      not is_wordless(phrase.placed[past])
        or (wordless_bars.first() is some(low)
          and note_bars.last() is some(high)
          and low <= positions[past] <= high)
    }

    if item.mark.sound is not :note(_) { continue }
    note_bars.push(positions[at])
    if item.syllable is none { wordless_bars.push(positions[at]) }
  }

  // A voice that only rests has no note to point to.
  begins = note_bars.first() else positions[0]
  ends = note_bars.last() else begins
  (first, reason) = if wordless_bars.first() is some(first_wordless) {
    (first_wordless, "has no syllable for {wordless_bars.size.with_noun("note", "notes")}")
  } else if not phrase.left_over.is_empty() {
    (ends, "has no note for \"{phrase.left_over.join(" ")}\"")
  } else {
    return none
  }

  since = if begins == first {
    ""
  } else {
    ", in the phrase from bar {part.bars[begins].visit.label()}"
  }

  explanation = "{reason}{since}"
  misfit = part.misfit(first, ends, explanation, :verse(verse.number))

  // The quotation is inside the reason, which is inside the explanation.
  proof if not phrase.left_over.is_empty() {
    contains_middle(reason, "has no note for \"", phrase.left_over.join(" "), "\"")
    contains_middle(explanation, "", reason, since)
    contains_inner(explanation, reason, phrase.left_over.join(" "))
  }

  misfit
}

// Finds the marks where an underscore, in the notes or the words, follows a rest or nothing at all.
fn carries_from_silence(placed: [Placed]) -> List<Int> {
  claim every at in 0..placed.size { result.has(at) == is_stray_carry(placed, at) }
  claim result.is_empty() == carries_are_sound(placed)

  var found = List<Int>(), is_silent = true
  for at, item in placed {
    invariant is_silent == is_silent_before(placed, at)
    invariant every index in found { 0 <= index < at and is_stray_carry(placed, index) }

    match item.mark.sound {
      :hold => {}
      :rest => is_silent = true
      :note(_) | :carried(_) => {
        in_words = item.syllable is some(syllable) and syllables.is_carry(syllable)
        if is_silent and (in_words or item.mark.sound is :carried(_)) { found.push(at) }
        is_silent = false
      }
    }
  }

  found
}

spec fn carries_are_sound(placed: [Placed]) -> Bool {
  every at in 0..placed.size { not is_stray_carry(placed, at) }
}

spec fn is_stray_carry(placed: [Placed], at: Int) -> Bool {
  item = placed.get(at) else return false
  in_words = item.mark.sound is :note(_) and item.syllable is some(syllable) and syllable.has('_')
  (in_words or item.mark.sound is :carried(_)) and is_silent_before(placed, at)
}

spec fn is_silent_before(placed: [Placed], at: Int) -> Bool {
  before = placed.get(at - 1) else return true
  before.mark.sound is :rest or (before.mark.sound is :hold and is_silent_before(placed, at - 1))
}
