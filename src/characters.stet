// Says what each character of the words is for. Splitting a line, refusing one and taking out its
// punctuation all go by this.
import unicode

// What may stand for a glottal stop or a long vowel.
pub type Diacritic =
  | glottal_stop  // can't be anything else
  | single_quote  // may be either, or may belong to a quotation
  | combining_macron
  | combining_accent  // any other character that sits on the one before
  | spacing_macron    // is typed after its vowel
  | spacing_accent    // any other accent or modifier that takes room, such as ^

pub fn diacritic(char: Char) -> Diacritic? {
  match char {
    'ʻ' | 'ʼ' | 'ꞌ' | 'Ꞌ' | '`' => :glottal_stop
    '\'' | '‘' | '’' | '‛' | '′' | '‾' => :single_quote
    '\u{304}' => :combining_macron
    '¯' | 'ˉ' => :spacing_macron
    else => match unicode.category(char) {
      :nonspacing_mark => :combining_accent
      :modifier_letter | :modifier_symbol => :spacing_accent
      else => none
    }
  }
}

// A vowel or a consonant. Unicode counts some diacritics as letters too, but they can't be sung
// alone.
pub fn is_sung(char: Char) -> Bool { unicode.is_letter(char) and diacritic(char) is none }

pub fn ends_syllable(char: Char) -> Bool {
  char.is_space() or char is '_' | '-' | '\u{2010}'..='\u{2014}'
}

// Unicode's seven classes of punctuation are the only ones whose short names begin with P, as in Pd
// and Po. They take in the single quotes, and also what divides syllables, which doesn't count
// here.
pub fn is_punctuation(char: Char) -> Bool {
  not ends_syllable(char) and unicode.category(char).label.starts_with("P")
}

pub spec fn is_divider(char: Char) -> Bool {
  char.is_space() or char is '_' | '-' | '‐' | '‑' | '‒' | '–' | '—'
}

// What people type for a glottal stop, and for a long vowel.
pub spec fn is_stop_or_macron(char: Char) -> Bool {
  char is 'ʻ' | 'ʼ' | 'ꞌ' | 'Ꞌ' | '`' | '\'' | '‘' | '’' | '‛' | '′'
    or char is '\u{304}' | '¯' | 'ˉ' | '^' | '‾'
}
