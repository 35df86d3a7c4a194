// Splits a hyphenated line into syllables. Each keeps its hyphen and its punctuation, and nothing
// is normalized, so a macron or a glottal stop stays however it was typed.
import unicode
import ./characters { ends_syllable, is_divider, is_stop_or_macron, is_sung }

// An underscore is a syllable by itself, which carries the one before across another note.
pub fn is_carry(syllable: Str) -> Bool { syllable.has('_') }

// Says of each character whether a new syllable begins there, after the first. What has nothing to
// sing stays with the syllable before, so that it doesn't take a note.
fn find_cuts(chars: [Char]) -> List<Bool> {
  claim result.size == chars.size
  claim every at, is_cut in result { is_cut == begins_syllable(chars, at) }

  var cuts = List.filled(chars.size, false), next_cut: Int? = none, has_begun = false
  for at, char in chars {
    invariant has_begun == has_sound(chars[..at])
    invariant if next_cut is some(cut) {
      0 < cut <= at
        and is_divider(chars[cut - 1])
        and has_sound(chars[..cut])
        and every between in cut..at { is_silent(chars[between]) }
    }

    invariant every past in 0..(next_cut else at) { cuts[past] == begins_syllable(chars, past) }
    invariant every later in (next_cut else at)..chars.size { not cuts[later] }
    invariant if next_cut is none and has_begun { not is_divider(chars[at - 1]) }

    if char == '_' and has_begun { next_cut = at }
    if char == '_' or is_sung(char) {
      if next_cut.take() is some(cut) { cuts[cut] = true }
      has_begun = true
    }

    if has_begun and ends_syllable(char) { next_cut = at + 1 }
  }

  cuts
}

pub fn split(line: Str) -> List<Text> {
  // Only the spaces are lost.
  claim spelling(result) == line.char_list().filter(char => not char.is_space())

  // The line is cut wherever a syllable begins, and nowhere else.
  claim every at, char in line.char_list() {
    char.is_space()
      or is_cut_before(result, line.char_list(), at) == begins_syllable(line.char_list(), at)
  }

  // No glottal stop or long-vowel mark is parted from a letter beside it.
  claim every at in 1..line.char_list().size {
    if belong_together(line.char_list()[at - 1], line.char_list()[at]) {
      not is_cut_before(result, line.char_list(), at)
    }
  }

  chars = line.char_list()
  proof no_divider_belongs(chars)
  cuts = find_cuts(chars)
  var syllables = List<Text>(), syllable = ""
  for at, char in chars {
    invariant spelling(syllables) + syllable.char_list()
      == chars[..at].filter(each => not each.is_space())
    invariant every past in 0..at {
      chars[past].is_space() or ends_of(syllables).has(unspaced_count(chars, past)) == cuts[past]
    }

    invariant every end in ends_of(syllables) { end < unspaced_count(chars, at) }

    invariant every past in 0..at {
      chars[past].is_space() or unspaced_count(chars, past) < unspaced_count(chars, at)
    }

    prove unspaced_count(chars, at + 1)
      == unspaced_count(chars, at) + if char.is_space() { 0 } else { 1 }
    proof no_space_begins(chars, at)
    prove spelling(syllables + [syllable]).size == unspaced_count(chars, at)
    prove ends_of(syllables + [syllable]) == ends_of(syllables) + [unspaced_count(chars, at)]
    if cuts[at] { syllables.push(replace(edit syllable, "")) }
    if not char.is_space() { syllable.push_char(char) }
  }

  prove spelling(syllables + [syllable]).size == unspaced_count(chars, chars.size)
  prove ends_of(syllables + [syllable]) == ends_of(syllables) + [unspaced_count(chars, chars.size)]
  if not syllable.is_empty() { syllables.push(syllable) }
  syllables
}

spec fn spelling(syllables: [Text]) -> [Char] {
  syllables.flat_map(syllable => syllable.char_list())
}

// Whether one of the syllables ends just before this character of their line.
spec fn is_cut_before(syllables: [Text], chars: [Char], at: Int) -> Bool {
  0 <= at < chars.size and ends_of(syllables).has(unspaced_count(chars, at))
}

// Where each syllable ends, counting the characters of all of them.
spec fn ends_of(syllables: [Text]) -> [Int] {
  if syllables.is_empty() { return [] }
  ends_of(syllables[..syllables.size - 1]) + [spelling(syllables).size]
}

spec fn unspaced_count(chars: [Char], end: Int) -> Int {
  if 0 <= end <= chars.size { chars[..end].count(char => not char.is_space()) } else { 0 }
}

// After a line's first syllable, another begins at each underscore, and after the last divider
// before a letter.
spec fn begins_syllable(chars: [Char], at: Int) -> Bool {
  0 < at < chars.size
    and has_sound(chars[..at])
    and (chars[at] == '_' or (is_divider(chars[at - 1]) and leads_to_letter(chars, at)))
}

spec fn leads_to_letter(chars: [Char], at: Int) -> Bool {
  0 <= at and any letter in at..chars.size {
    is_sung(chars[letter]) and every between in at..letter { is_silent(chars[between]) }
  }
}

spec fn belong_together(before: Char, after: Char) -> Bool {
  opaque
  (unicode.is_letter(before) and is_stop_or_macron(after))
    or (is_stop_or_macron(before) and unicode.is_letter(after))
}

proof fn no_space_begins(chars: [Char], at: Int) {
  require 0 <= at < chars.size
  claim not (chars[at].is_space() and begins_syllable(chars, at))

  prove not (chars[at].is_space() and is_sung(chars[at]))
}

proof fn no_divider_belongs(chars: [Char]) {
  claim every at in 1..chars.size {
    if belong_together(chars[at - 1], chars[at]) {
      not is_divider(chars[at - 1]) and not is_divider(chars[at])
    }
  }
}

spec fn has_sound(chars: [Char]) -> Bool { chars.any(char => char == '_' or is_sung(char)) }
spec fn is_silent(char: Char) -> Bool { not is_sung(char) and not is_divider(char) }
