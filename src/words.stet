// Reads hymn.txt, which has a heading, and then the verses and any chorus, with blank lines between
// them.
import unicode
import ./characters { is_sung }
import ./diacritics { has_loose_diacritic }
import ./music { Signs, Voice }
import ./repeats
import ./syllables

// The first bar has `pickup` beats, or is a full one if that's 0.
pub data Meter { beats: Int, pickup: Int = 0 } where 0 <= pickup < beats

pub data Heading { title: Text, key: Text?, meter: Meter }
pub data Line { voices: List<Voice>, syllables: List<Text> }

// The lines are in the order that they're sung, with any repeats and the chorus written out.
pub data Verse { number: Int, lines: List<Line> }

pub data Words { heading: Heading, verses: List<Verse> }
pub data BadWords { message: Text }

pub fn Verse.lines_for(self, voice: Voice) -> List<List<Text>> {
  claim result.flat_map(line => line) == syllables_for(@lines, voice)

  proof picks_lines(@lines, voice)
  @lines.filter(line => line.voices.has(voice)).map(line => line.syllables)
}

// All that a voice has to sing of these lines, in order.
pub spec fn syllables_for(lines: [Line], voice: Voice) -> [Text] {
  last = lines.last() else return []
  before = syllables_for(lines[..lines.size - 1], voice)
  if last.voices.has(voice) { before + last.syllables } else { before }
}

proof fn picks_lines(lines: [Line], voice: Voice) {
  claim lines
      .filter(line => line.voices.has(voice))
      .map(line => line.syllables)
      .flat_map(line => line)
    == syllables_for(lines, voice)

  if not lines.is_empty() { picks_lines(lines[..lines.size - 1], voice) }
}

data TypedLine { number: Int, text: Text }

fn TypedLine.mistake(self, reason: Str) -> BadWords {
  BadWords { message: "line {@number}: {reason}" }
}

pub fn read_words(text: Str) -> Words {
  blocks = paragraphs(text)
  if blocks.size < 2 {
    for block in blocks { refuse_stray_label(block) }
    fail BadWords { message: "it needs a heading, a blank line and a verse" }
  }

  Words { heading: read_heading(blocks[0]), verses: read_verses(blocks[1..]) }
}

fn paragraphs(text: Str) -> List<List<TypedLine>> {
  var blocks = List<List<TypedLine>>(), block = List<TypedLine>()
  for at, typed in text.lines() {
    line = TypedLine { number: at + 1, text: unicode.trim(typed).replace("\t", " ") }
    if line.text.chars.any(char => char.is_unsafe_to_print()) {
      fail line.mistake("it has a control character")
    }

    if not line.text.is_empty() {
      block.push(line)
    } else if not block.is_empty() {
      blocks.push(replace(edit block, []))
    }
  }

  if not block.is_empty() { blocks.push(block) }
  blocks
}

type Field = title | key | beats | pickup

fn read_heading(lines: [TypedLine]) -> Heading {
  var fields = Map<Field, TypedLine>()
  for line in lines {
    (name, rest) = line.text.cut(':')
    (some(field), some(value)) = (Field.from_name(name.trim().lower_ascii()), rest)
      else fail line.mistake("expected title:, key:, beats: or pickup:")
    if fields.has(field) { fail line.mistake("{field.name} is given twice") }
    if value.is_empty() { fail line.mistake("{field.name} is blank") }
    fields[field] = TypedLine { number: line.number, text: unicode.trim(value) }
  }

  title = fields.get(:title) else fail BadWords { message: "the heading has no title" }
  beats = fields.get(:beats) else fail BadWords { message: "the heading has no beats" }
  var meter = Meter { beats: read_count(beats) }
  if fields.get(:pickup) is some(line) {
    pickup = read_count(line)
    if pickup >= meter.beats { fail line.mistake("a pickup has to be shorter than a bar") }
    meter.pickup = pickup
  }

  Heading { title: title.text, key: fields.get(:key)?.text, meter }
}

fn read_count(value: TypedLine) -> Int {
  if value.text.to_int() is some(count) and count >= 1 { return count }
  fail value.mistake("expected a whole number of beats, from 1 up")
}

fn read_verses(blocks: [List<TypedLine>]) -> List<Verse> {
  var verses = List<Verse>(), chorus = List<Line>()
  for block in blocks {
    first = block[0]
    if not chorus_labels.any(label => first.text.equals_no_case_ascii(label)) {
      verses.push(Verse { number: verses.size + 1, lines: read_block(block) })
      continue
    }

    if not chorus.is_empty() { fail first.mistake("a hymn can have only one chorus") }
    if block.size == 1 { fail first.mistake("the chorus has no lines") }
    if blocks.size == 1 { fail first.mistake("the chorus has no verse to follow") }
    chorus = read_block(block[1..])
  }

  for edit verse in verses { verse.lines.extend(chorus) }
  verses
}

const chorus_labels: List<Text> = ["tali:", "chorus:"]

// A label in the wrong place would otherwise be sung as a word.
fn refuse_stray_label(lines: [TypedLine]) {
  for line in lines {
    if chorus_labels.any(label => line.text.first_bytes(label.size).equals_no_case_ascii(label)) {
      fail line.mistake("Tali: or Chorus: goes on a line of its own, after a blank line")
    }
  }
}

// Reads the lines of a verse or the chorus, whose repeat signs pair up among themselves.
fn read_block(typed: [TypedLine]) -> List<Line> {
  refuse_stray_label(typed)
  lines = typed.map(line => read_line(line))
  signs = typed.map(line => Signs {
    starts_repeat: line.text.starts_with("|:"),
    ends_repeat: line.text.ends_with(":|"),
  })

  visits = repeats.unfold(signs) catch e { fail typed[e.index].mistake(e.mistake.message) }
  if find_unclear_repeat(lines, signs) is some(at) {
    fail typed[at].mistake(
      "this :| needs a |: of its own, since the last :| ended a repeat for every voice"
    )
  }

  visits.map(visit => lines[visit.index])
}

// Finds a :| that would go back to the :| before it, for a voice that didn't sing that line. The
// writer may well have meant the two to end the same repeat.
fn find_unclear_repeat(lines: [Line], signs: [Signs]) -> Int? {
  var know_the_way: [Voice] = Voice.all
  for at, line in lines {
    if signs[at].starts_repeat { know_the_way = Voice.all }
    if not signs[at].ends_repeat { continue }
    if line.voices.any(voice => not know_the_way.has(voice)) { return at }
    know_the_way = line.voices
  }

  none
}

const sign_chars = ascii_set("|[]")

fn read_line(line: TypedLine) -> Line {
  (voices, text) = cut_voices(unicode.trim(line.text.trim_prefix("|:").trim_suffix(":|")))
    else fail line.mistake("expected some of S, A, T and B in the brackets, as in [TB]")
  (before_letter, _) = unicode.split_prefix_where(text, char => not is_sung(char))
  if before_letter.chars.any(unicode.is_digit) {
    fail line.mistake("leave out the number, as verses are numbered for you")
  }

  if text.find_in(sign_chars) is not none {
    fail line.mistake("signs go at the ends of a line, as in |: [TB] words :|")
  }

  if not text.cut('_').0.chars.any(is_sung) {
    fail line.mistake("a line has to begin with a syllable")
  }

  if has_loose_diacritic(text) {
    fail line.mistake("a glottal stop or a long-vowel mark stands apart from its letter")
  }

  Line { voices, syllables: syllables.split(text) }
}

// Everyone sings a line, unless it begins with their letters in brackets.
fn cut_voices(text: Str) -> (List<Voice>, Str)? {
  bracketed = text.strip_prefix("[") else return (copy Voice.all[..], text)
  (letters, rest) = bracketed.cut(']')
  voices = Voice.all.filter(voice => letters.contains(voice.letter))
  if voices.is_empty() or voices.size != letters.size { return none }
  (voices, try rest)
}
