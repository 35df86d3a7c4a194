// Takes the punctuation out of the words, for --no-punctuation.
import unicode
import ./characters { diacritic, is_divider, is_punctuation, is_stop_or_macron }

// The syllable keeps its hyphens and underscores.
pub fn bare(syllable: Str) -> Text {
  claim result.char_list() == what_stays(syllable.char_list(), syllable.char_list().size)

  chars = syllable.char_list()
  var kept = ""
  for at, char in chars {
    invariant kept.char_list() == what_stays(chars, at)

    if not is_punctuation(char) or is_quote_in_word(chars, at) { kept.push_char(char) }
  }

  kept
}

// A single quote may be a glottal stop or a long vowel. It's only sure to be a quotation mark if
// punctuation parts it from its word.
fn is_quote_in_word(chars: [Char], at: Int) -> Bool {
  diacritic(chars[at]) == :single_quote
    and [at - 1, at + 1].any(beside => chars.get(beside) is some(char) and not is_punctuation(char))
}

spec fn what_stays(chars: [Char], end: Int) -> [Char] {
  if not 0 < end <= chars.size { return [] }
  what_stays(chars, end - 1) + if stays(chars, end - 1) { [chars[end - 1]] } else { [] }
}

spec fn stays(chars: [Char], at: Int) -> Bool {
  always_stays(chars.get(at))
    or (chars.get(at) is some('\'' | '‘' | '’' | '‛' | '′' | '‾')
      and (always_stays(chars.get(at - 1)) or always_stays(chars.get(at + 1))))
}

spec fn always_stays(place: Char?) -> Bool {
  char = place else return false
  is_divider(char)
    or unicode.category(char) is not :connector_punctuation | :dash_punctuation | :open_punctuation
      | :close_punctuation | :initial_punctuation | :final_punctuation | :other_punctuation
}

// A bare syllable loses no letter or macron, nor a glottal stop or long-vowel mark that touches
// one.
pub proof fn spelling_stays(chars: [Char], at: Int) {
  require is_spelling(chars, at)
  claim stays(chars, at)
}

spec fn is_spelling(chars: [Char], at: Int) -> Bool {
  char = chars.get(at) else return false
  is_letter_or_macron(char)
    or (is_stop_or_macron(char)
      and ((chars.get(at - 1) is some(before) and is_letter_or_macron(before))
        or (chars.get(at + 1) is some(after) and is_letter_or_macron(after))))
}

spec fn is_letter_or_macron(char: Char) -> Bool {
  char == '\u{304}'
    or unicode.category(char) is :uppercase_letter | :lowercase_letter | :titlecase_letter
      | :modifier_letter | :other_letter
}
