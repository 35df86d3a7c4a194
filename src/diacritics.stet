// Finds a glottal stop or a long-vowel mark that stands apart from its letter, so that its line can
// be refused.
import unicode
import ./characters { diacritic, ends_syllable, is_sung }

pub fn has_loose_diacritic(line: Str) -> Bool {
  unicode.words(line).any(word => has_loose_in_word(word.char_list()))
}

// What comes just before a character, not counting any combining accents.
type Before = letter | letter_and_spacing_macron | other

// Each kind of diacritic has one rule.
fn has_loose_in_word(word: [Char]) -> Bool {
  lead_in = lead_in_size(word)
  var before = Before.other
  for at, char in word {
    kind = diacritic(char)
    is_loose = match kind {
      none => false

      // As in `su,ʻ` or `fa-ʻ-a`.
      some(:glottal_stop) =>
        before is :other and not (word.get(at + 1) is some(next) and is_sung(next))

      // As in `ma-` with a macron on its hyphen.
      some(:combining_macron) => before is not :letter

      // At the start of a word, this sits on a space, and would move to the character before that.
      some(:combining_accent) => at == 0 or at < lead_in

      // These needn't touch a letter, as in `su,’`, so long as they stay with their own word.
      some(:single_quote | :spacing_macron | :spacing_accent) => at < lead_in
    }

    if is_loose { return true }
    before = match kind {
      some(:combining_macron | :combining_accent) => before
      some(:spacing_macron) if before is :letter => :letter_and_spacing_macron
      else => if is_sung(char) { :letter } else { :other }
    }
  }

  false
}

// How many characters come before the word's first syllable, which is all of them if it has none.
// Splitting a line drops the spaces, and would join these to the word before.
fn lead_in_size(word: [Char]) -> Int {
  sound = word.find_where(char => char == '_' or is_sung(char)) else return word.size
  if word[sound] == '_' { return sound }
  divider = word[..sound].find_last_where(ends_syllable) else return 0
  divider + 1
}
