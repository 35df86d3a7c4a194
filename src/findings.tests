// Works out which bars of a generated hymn don't fit, by the rules in README.md and NOTES.md.
import ./drafts { Draft, Score }
import ./music { Voice }

// The bars are places on the sheet, and `name` is how the finding's message begins.
pub data Finding { first: Int, last: Int, name: Text }

pub fn expected(draft: Draft, verse: Int) -> List<Finding> {
  var found = List<Finding>()
  for voice in Voice.all {
    score = draft.score(voice)
    for (first, last) in bad_beats(draft, voice).map(at => (at, at))
        + bad_words(draft, voice, verse) {
      from = score.turns[first].label()
      place = if first == last {
        "bar {from}"
      } else {
        "bars {from} to {score.turns[last].label()}"
      }

      found.push(Finding { first, last, name: "{place}, {voice.name}" })
    }
  }

  found
}

pub fn is_about_beats(reason: Str) -> Bool {
  not reason.contains(": verse ") and not reason.contains(": each verse ")
}

// What check should list, given the reasons on each verse's sheet.
pub fn listed_together(sheets: [List<Text>]) -> List<Text> {
  var unlisted = sheets.map(reasons => reasons.filter(reason => not is_about_beats(reason)))
  var listed = sheets[0].filter(is_about_beats)
  for reason in replace(edit unlisted[0], []) {
    matches = List.filled_by(sheets.size - 1, at => {
      unlisted[at + 1].find(reason.replace(": verse 1 ", ": verse {at + 2} "))
    })

    if matches.is_empty() or matches.has(none) {
      listed.push(reason)
      continue
    }

    listed.push(reason.replace(": verse 1 ", ": each verse "))
    for at, found in matches {
      _ = unlisted[at + 1].remove(found else panic("it was found"))
    }
  }

  listed + unlisted.flat_map(reasons => reasons)
}

fn bad_beats(draft: Draft, voice: Voice) -> List<Int> {
  score = draft.score(voice)
  var bad = List<Int>()
  if score.events[0].sound is :hold { bad.push(0) }

  scores = Voice.all.map(each => draft.score(each))
  for at, turn in score.turns {
    // Of the voices whose bar fits, most have the say on its length, or the highest in a tie.
    lengths = scores.filter_map(other => {
      is_there = other.turns.get(at)?.index == turn.index
      if not is_there and scores.any(each => each.bars.size != score.bars.size) { return none }
      theirs = if is_there { at } else { try other.turns.find(drafts.Turn { index: turn.index }) }
      has_say = fits(draft, other, theirs) and is_compared(draft, scores, other, theirs)
      if has_say { beats_at(other, theirs) } else { none }
    })

    most = lengths.map(length => lengths.count(other => other == length)).max()
    agreed = lengths.first_where(length => lengths.count(other => other == length) == most)
    differs = is_compared(draft, scores, score, at) and agreed != beats_at(score, at)
    if not fits(draft, score, at) or differs { bad.push(at) }
  }

  (_, planned) = draft.plan()
  shared = min(score.turns.size, planned.size)
  turns_off = List.filled_by(shared, at => at).first_where(at => {
    score.turns[at] != planned[at]
      and is_compared(draft, scores, score, at)
      and scores.any(other => other.turns == planned and is_compared(draft, scores, other, at))
  })

  if turns_off is some(at) {
    bad.push(at)
  } else if score.turns.size != planned.size {
    bad.push(min(shared, score.turns.size - 1))
  }

  bad
}

// If the voices have different numbers of written bars, a voice isn't compared with the others
// after its first bar that doesn't fit the heading.
fn is_compared(draft: Draft, scores: [Score], score: Score, at: Int) -> Bool {
  scores.all(other => other.bars.size == score.bars.size)
    or List.filled_by(at, earlier => earlier).all(earlier => fits(draft, score, earlier))
}

fn beats_at(score: Score, at: Int) -> Int { score.bars[score.turns[at].index].beats }

fn fits(draft: Draft, score: Score, at: Int) -> Bool {
  pickup = draft.pickup_beats()
  beats = beats_at(score, at)
  if at == 0 and pickup > 0 { return beats == pickup }
  if beats == draft.beats or is_continued(draft, score, at - 1) { return true }
  if at < score.turns.size - 1 { return is_continued(draft, score, at) }
  if beats + pickup == draft.beats { return true }

  // A last bar that closes a repeat may leave out that repeat's pickup.
  first_time =
    score.turns.find(drafts.Turn { index: score.turns[at].index }) else panic("it's sung")
  first_time < at
    and fits(draft, score, first_time)
    and beats + beats_at(score, first_time + 1) == draft.beats
}

// Whether this bar is the first half of one that a repeat sign or a double bar divides.
fn is_continued(draft: Draft, score: Score, at: Int) -> Bool {
  if at < min(draft.pickup_beats(), 1) or is_continued(draft, score, at - 1) { return false }
  (this, next) = (score.bars[score.turns[at].index], score.bars[score.turns[at + 1].index])
  (this.closing != "" or next.opening != "| ") and this.beats + next.beats == draft.beats
}

fn bad_words(draft: Draft, voice: Voice, verse: Int) -> List<(Int, Int)> {
  events = draft.score(voice).events
  var bad = List<(Int, Int)>(), carries = List<Int>()
  for phrase in draft.sung(voice, verse) {
    bars = phrase.notes.map(note => events[note].bar)
    last = bars.last() else 0
    if phrase.syllables.size != bars.size {
      bad.push((bars.get(phrase.syllables.size) else last, last))
    }

    for at, note in phrase.notes {
      if phrase.syllables.get(at) is some(syllable) and syllable == "_" { carries.push(note) }
    }
  }

  for at, event in events {
    is_carry = event.sound is :carried(_) or carries.has(at)
    if is_carry and not drafts.is_sounding(events[..at]) { bad.push((event.bar, event.bar)) }
  }

  bad
}
