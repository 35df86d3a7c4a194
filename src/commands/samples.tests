// The tunes and the words that several files of tests share.
import ../helpers { hymn_txt }
import ../music { Voice }

// Each voice's notation, from the soprano down.
pub type Tune = List<Text>

pub fn unison(notation: Str) -> Tune { Voice.all.map(_ => "{notation}") }

// Each voice has three notes to sing, and the tenor and the bass come in late.
pub const late_entries: Tune = [
  "d : r | m : -",
  "s1 : l1._t1 | d : -",
  "0 : s.s | s : -",
  "0 : 0 | d.d : d",
]

// These fit late_entries.
pub const two_verses = hymn_txt("A-lo-fa\n\nʻIa mā-lō")

// The lower voices come in late in the chorus.
pub const verse_and_chorus: Tune = [
  "| d : r | m : f | s._f : m / |\n| s : s | l : s / | f : r | m : d / ||\n",
  "| s1 : t1 | d : d | t1 : d / |\n| m : m | f : m / | r : t1 | d : s1 / ||\n",
  "| m : s | s : l | s : s / |\n| 0 : 0 | f : s / | l : s | s : m / ||\n",
  "| d : s1 | d : f1 | s1 : d / |\n| 0 : 0 | f1 : d / | f1 : s1 | s1 : d1 / ||\n",
]

// These fit verse_and_chorus.
pub const three_verses_and_chorus = """
  title: Pese
  key: G
  beats: 2

  Ta-tou pe-pe-se nei

  Tali:
  [SA] ʻIa vi-i-a
  [TB] Vi-ʻi
  A-le-lu-ia

  Le A-tu-a_ e

  Fa-ʻa-fe-tai ta\u{304}-tou

  """

pub const two_phrases: Tune = [
  "| d : r / | m : d / |\n",
  "| s1 : t1 / | d : s1 / |\n",
  "| m : s / | s : m / |\n",
  "| d : s1 / | d : d1 / |\n",
]

// A phrase of four notes, and one of five.
pub const four_bars: Tune = [
  "| d : r | m : f / | s . f : m | r : d / |\n",
  "| s1 : t1 | d : d / | t1 . t1 : d | t1 : s1 / |\n",
  "| m : s | s : l / | s . s : s | f : m / |\n",
  "| d : s1 | d : f1 / | s1 . s1 : d | s1 : d1 / |\n",
]
