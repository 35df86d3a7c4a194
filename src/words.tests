import ./punctuation
import ./spellings { glottal_stops, single_quotes, sure_stops }

const heading = "title: Pese\nbeats: 4\n\n"
const loose_mark = "line 4: a glottal stop or a long-vowel mark stands apart from its letter"

fn sung_by(voice: Voice, verse: Str) -> Text {
  read_words(heading + verse).verses[0].lines_for(voice).map(line => line.join(" ")).join(" / ")
}

fn refusal(text: Str) -> Text? {
  _ = read_words(text) catch e { return e.message }
  none
}

test "a heading and verses, as Notepad saves them" {
  words = read_words(
    "\u{feff}Title: ʻO Ia: 2\r\nkey: Bb\r\npickup: 1\r\nbeats: 3\r\n\r\na\r\ne\r\n \r\n\r\ni"
  )
  expect words.heading
    == Heading { title: "ʻO Ia: 2", key: "Bb", meter: Meter { beats: 3, pickup: 1 } }
  expect words.verses.map(verse => verse.lines.size) == [2, 1]
}

test "a line may be for some of the voices, or be repeated" {
  verse = "a-lo-fa\n|: [SA] pe-se\n[B] se\nmai :|"
  expect sung_by(:alto, verse) == "a- lo- fa / pe- se / mai / pe- se / mai"
  expect sung_by(:tenor, verse) == "a- lo- fa / mai / mai"
  expect sung_by(:bass, verse) == "a- lo- fa / se / mai / se / mai"
}

test "a bad heading is refused" {
  expect refusal(each("", heading)) == "it needs a heading, a blank line and a verse"
  expect refusal("beats: 4\n\na") == "the heading has no title"
  expect refusal("title: a\n\na") == "the heading has no beats"
  expect refusal("title:\n\na") == "line 1: title is blank"
  expect refusal("tempo: 4\n\na") == "line 1: expected title:, key:, beats: or pickup:"
  expect refusal("beats: 3\n{heading}a") == "line 3: beats is given twice"
  expect refusal("pickup: 4\n{heading}a") == "line 1: a pickup has to be shorter than a bar"
  beats = each("0", "-1", "3/4", "99999999999999999999")
  expect refusal("title: a\nbeats: {beats}\n\na")
    == "line 2: expected a whole number of beats, from 1 up"
}

test "a bad line is refused" {
  expect refusal(heading + each("[X] a", "[] a", "[SA a", "[Tali]"))
    == "line 4: expected some of S, A, T and B in the brackets, as in [TB]"
  expect refusal(heading + each("a |: e :|", "[B] |: a :|"))
    == "line 4: signs go at the ends of a line, as in |: [TB] words :|"
  expect refusal(heading + each("_ a", "ʻ", "[B]")) == "line 4: a line has to begin with a syllable"
  expect refusal(heading + "a\n|: e") == "line 5: this |: has no :| of its own"
  expect refusal(heading + "a\u{1b}e") == "line 4: it has a control character"
}

test "a macron that stands alone doesn't lengthen the vowel before it" {
  expect refusal(heading + each("ma \u{304} lo", "ma\u{a0}\u{304}", "ma \u{302}, lo")) == loose_mark
  expect sung_by(:bass, "ma\u{304} lo") == "ma\u{304} lo"
}

test "a line that's accepted keeps every character but its spaces" (before: Char, after: Char) {
  line = "{before}a{after}"
  words = read_words(heading + line) catch _ { return }
  expect words.verses[0].lines[0].syllables.join("").char_list()
    == line.char_list().filter(char => not char.is_space())
}

test "a repeat that's closed on each group's line doesn't reorder the lower voices' words" {
  expect refusal(heading + "|: A-le-lu-ia\n[SA] ʻIa pe-pe-se :|\n[TB] Pe-pe-se :|")
    == "line 6: this :| needs a |: of its own, since the last :| ended a repeat for every voice"
}

data SignedLine { letters: Str, opens: Bool, closes: Bool }

fn each_signed_line() -> SignedLine {
  SignedLine {
    letters: each("SA", "TB", "SATB"),
    opens: each(false, true),
    closes: each(false, true),
  }
}

test "at a :| on its line, a voice goes back to the last |: or its own last :|" {
  lines = List.filled_by(3, _ => each_signed_line())
  var verse = "", signs = ""
  for at, line in lines {
    (opening, closing) = (if line.opens { "|:" } else { "" }, if line.closes { ":|" } else { "" })
    verse.add("{opening} [{line.letters}] a{at} {closing}\n")
    signs.add("{opening}{closing}")
  }

  // A verse may be refused only if a sign is without its partner.
  words = read_words(heading + verse) catch _ {
    expect signs.replace("|::|", "") != ""
    return
  }

  for voice in Voice.all {
    sung = words.verses[0].lines_for(voice).flat_map(line => line)
    var section = List<Text>()
    for at, line in lines {
      if line.opens { section.clear() }
      if not line.letters.contains(voice.letter) { continue }
      section.push("a{at}")
      if line.closes {
        reached = sung.find("a{at}") else panic("every line is sung")
        expect sung[reached + 1..].first_items(section.size) == section
        section.clear()
      }
    }
  }
}

test "a glottal stop that stands alone doesn't move to the word before" {
  expect refusal(heading + "le {each(glottal_stops)} a-va") == loose_mark
}

test "a single quote may close a quotation" { expect sung_by(:bass, "‘Ie-su,’ O") == "‘Ie- su,’ O" }

fn each_neighbor() -> Str { each("", "a", " ", "-", "_", ",") }

test "a glottal stop or a long-vowel mark stays with a sound of its own word" {
  mark = each(glottal_stops + ["\u{304}", "¯", "ˉ", "^"])
  line = "{each_neighbor()}{each_neighbor()}{mark}{each_neighbor()}{each_neighbor()}"

  // A line that begins with a letter isn't refused for a mark that's against one.
  words = read_words(heading + line) catch _ {
    is_attached = line.contains("a{mark}") or (line.contains("{mark}a") and mark != "\u{304}")
    expect not (line.starts_with("a") and is_attached)
    return
  }

  // From the mark to its syllable's letter or underscore, the text is just as it was typed.
  syllable = words.verses[0].lines[0].syllables.first_where(text => text.contains(mark))
    else panic("the mark is kept")
  chars = syllable.char_list()
  at = chars.find(mark.char_list()[0]) else panic("the mark is kept")
  sound = chars[..at].find_last_where(char => char is 'a' | '_')
    else chars.find_where(char => char is 'a' | '_')
    else panic("a syllable has a sound")
  expect line.contains(chars[min(at, sound)..=max(at, sound)].map(char => "{char}").join(""))
}

fn each_label() -> Str {
  each("Tali:", "Chorus:", "tali:", "CHORUS:", "tALi:", " \tTali: ")
}

test "the chorus follows every verse and takes no number, wherever it's typed" {
  var blocks: List<Text> = ["a", "e\ni"]
  blocks.insert(each(0..=2), "{each_label()}\n|: [SA] o_\nu :|")
  expect read_words(heading + blocks.join("\n\n"))
    == read_words(heading + "a\n|: [SA] o_\nu :|\n\ne\ni\n|: [SA] o_\nu :|")
}

test "repeat signs pair up within the chorus, or within a verse" {
  expect sung_by(:bass, "a\n\nTali:\no\nu :|") == "a / o / u / o / u"
  expect sung_by(:bass, "Tali:\no\n\na :|") == "a / a / o"
  expect sung_by(:bass, "[SA] a :|\n\nTali:\no :|") == "o / o"
  expect refusal(heading + "|: a\n\nTali:\no :|") == "line 4: this |: has no :| of its own"
  expect refusal(heading + "Tali:\n|: o\n\na :|") == "line 5: this |: has no :| of its own"
}

test "a second chorus, an empty one and one with no verse are refused" {
  label = each_label()
  expect refusal(heading + "Tali:\no\n\na\n\n{label}\no")
    == "line 9: a hymn can have only one chorus"
  expect refusal(heading + "a\n\n{label}{each("", "\n\no")}") == "line 6: the chorus has no lines"
  expect refusal(heading + "{label}\no") == "line 4: the chorus has no verse to follow"
}

test "any other line that begins with a chorus's label is refused" {
  label = each_label()
  reason = "Tali: or Chorus: goes on a line of its own, after a blank line"
  expect refusal(heading + "a\n{label}\no") == "line 5: {reason}"
  expect refusal(heading + "a\n\n{label}{each(" o", "o", "|")}\nu") == "line 6: {reason}"
  expect refusal(heading + "a\n\nTali:\n{label}\no") == "line 7: {reason}"
  expect refusal("title: a\nbeats: 2\n{label}\no") == "line 3: {reason}"
  expect refusal("{label}\no\n\n{heading}a") == "line 1: expected title:, key:, beats: or pickup:"
}

test "tali is still a word to sing" {
  expect sung_by(:bass, "Tali\nTa-li: mai\n[B] Tali:\nTalī:")
    == "Tali / Ta- li: mai / Tali: / Talī:"
  expect sung_by(:bass, "Tali :|") == "Tali / Tali"
}

// Each syllable as it's printed with its punctuation and without, or the reason for refusing them.
fn outcome(line: Str) -> Text {
  words = read_words(heading + line) catch e { return e.message }
  words.verses[0].lines[0].syllables.map(text => "{text} {punctuation.bare(text)}").join(" ")
}

test "no rule tells one kind of single quote from another" {
  quote = each(single_quotes)
  line = "{each("", "e")}{each_neighbor()}{each("", "'")}'{each_neighbor()}{each_neighbor()}"
  expect outcome(line.replace("'", quote)) == outcome(line).replace("'", quote)
}

// The line's parts are vowels, consonants and long vowels, or else what may come between them.
fn each_part() -> Str {
  each("", "a", "F", "ō", "o\u{304}", "o¯", " ", "-", "_", ",", "ʼe", "e’")
}

fn ends_with_letter(text: Str) -> Bool {
  ["a", "F", "ō", "o\u{304}", "o¯", "e"].any(letter => text.ends_with(letter))
}

test "a line is accepted just when its glottal stop touches a letter" {
  stop = each(sure_stops)
  (before, after) = ("le{each_part()}{each_part()}", "{each_part()}{each("", "a")}")
  touches =
    ends_with_letter(before) or ["a", "F", "ō", "o", "e"].any(letter => after.starts_with(letter))
  expect refusal("{heading}{before}{stop}{after}") == if touches { none } else { loose_mark }
}

test "a line is accepted just when its combining macron is on a letter" {
  before = "le{each_part()}{each_part()}{each("", "aʻ", "aꞌ", "a2")}"
  is_on_letter = ends_with_letter(before) and not before.ends_with("¯")
  expect refusal("{heading}{before}\u{304}{each_part()}")
    == if is_on_letter { none } else { loose_mark }
}

const numbered = "leave out the number, as verses are numbered for you"

test "a number before a line's first letter is refused, however and wherever it's typed" {
  number = "{each("", "(", "“", "# ")}{each("2", "10", "２")}{each("", " ", ". ", ")", "-")}"
  rest = each("Ta-tou", "ʻO le", "[SA] Ta-tou", "|: Ta-tou :|", "")
  above = each("", "a\n", "a\n\n", "a\n\nTali:\n")
  expect refusal("{heading}{above}{each("", "[TB] ", "|: ")}{number}{rest}")
    == "line {4 + above.count("\n")}: {numbered}"
}

test "no accepted line sings a digit before its first letter" (first: Char, second: Char) {
  words = read_words("{heading}{first}{second}{each("a", "2a")}") catch _ { return }
  chars = words.verses[0].lines[0].syllables[0].char_list()
  expect chars.first_where(char => unicode.is_digit(char) or unicode.is_letter(char)) is some(char)
    and unicode.is_letter(char)
}

test "a later digit is kept, and so is one in the heading" {
  expect sung_by(:bass, "a2 e 3 4o") == "a2 e3 4o"
  expect read_words("title: 2. Pese\nbeats: 4\n\na").heading.title == "2. Pese"
}
