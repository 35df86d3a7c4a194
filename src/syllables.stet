// Splits a hyphenated line into syllables. Each keeps its hyphen and its punctuation, and nothing
// is normalized, so a macron or a glottal stop stays however it was typed.
import unicode

// An underscore is a syllable by itself, which carries the one before across another note.
pub fn is_carry(syllable: Str) -> Bool { syllable.has('_') }

// Unicode counts the glottal stop as a letter, a modifier letter, but it can't be sung alone.
pub fn is_sung(char: Char) -> Bool {
  unicode.is_letter(char) and unicode.category(char) is not :modifier_letter
}

fn ends_syllable(char: Char) -> Bool {
  char.is_space() or char is '_' | '-' | '\u{2010}'..='\u{2014}'
}

// Says of each character whether a new syllable begins there, after the first. What has nothing to
// sing stays with the syllable before, so that it doesn't take a note.
fn find_cuts(chars: [Char]) -> List<Bool> {
  claim result.size == chars.size

  var cuts = List.filled(chars.size, false), next_cut: Int? = none, has_begun = false
  for at, char in chars {
    if char == '_' and has_begun { next_cut = at }
    if char == '_' or is_sung(char) {
      if next_cut.take() is some(cut) { cuts[cut] = true }
      has_begun = true
    }

    if has_begun and ends_syllable(char) { next_cut = at + 1 }
  }

  cuts
}

pub fn split(line: Str) -> List<Text> {
  // Only the spaces are lost.
  claim spelling(result) == line.char_list().filter(char => not char.is_space())

  chars = line.char_list()
  cuts = find_cuts(chars)
  var syllables = List<Text>(), syllable = ""
  for at, char in chars {
    invariant spelling(syllables) + syllable.char_list()
      == chars[..at].filter(each => not each.is_space())

    if cuts[at] { syllables.push(replace(edit syllable, "")) }
    if not char.is_space() { syllable.push_char(char) }
  }

  if not syllable.is_empty() { syllables.push(syllable) }
  syllables
}

spec fn spelling(syllables: [Text]) -> [Char] {
  syllables.flat_map(syllable => syllable.char_list())
}
