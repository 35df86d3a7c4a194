// Types out generated hymns that fit but for a few slips, and works out what their sheets should
// show. This follows README.md and NOTES.md, and calls none of the code that it's set against.
import ./music { Pitch, Sound, Voice }

// Each x stands for a sound. The onsets are in hundredths of a beat.
pub table Rhythm | pattern: Str | onsets: Str {
  whole          | "x"          | "0"
  halves         | "x.x"        | "0 50"
  thirds         | "x,x,x"      | "0 33 67"
  early          | "x,x.x"      | "0 25 50"
  late           | "x.x,x"      | "0 50 75"
  quarters       | "x,x.x,x"    | "0 25 50 75"
}

pub table Syllable | typed: Str {
  short            | "e"
  long             | "mā-"
  combined         | "lo\u{304}"
  glottal          | "Faʻa-"
  quoted           | "‘a\u{304}u,"
  stopped          | "ʻŌ"
}

// `divided` is a repeat that begins and ends in the middle of a bar, and `double_barred` is a bar
// that a double bar divides.
pub type Section = plain | repeated | with_endings | divided | double_barred

// The rhythm says how many of the sounds are used, and each may have a breath after it.
pub data Beat { rhythm: Rhythm, sounds: [Sound; 4], breaths: [Bool; 4] }

pub data Word { syllable: Syllable, is_carried: Bool }

pub type Fault =
  | short_bar
  | long_bar
  | no_signs
  | lost_bar_line
  | extra_bar_line
  | other_line   // A plain bar line is typed as a double bar, or a double bar as a plain one.
  | loose_marks  // A bar is typed loosely, as type_bar says.
  | short_line
  | long_line
  | lost_line
  | extra_line

// The place counts round the voice's bars or lines.
pub data Slip { fault: Fault, voice: Voice, place: u8 }

// A voice goes round its motif for as long as the tune lasts, and the voices go round the motifs.
pub type Motif = List<Beat> where 1 <= it.size <= 5

pub data Draft {
  beats: Int,
  pickup: u8,
  ends_short: Bool,
  sections: List<Section>,
  motifs: List<Motif>,
  lyric: List<Word>,
  slips: List<Slip>,
}
  where 2 <= beats <= 4
    and 1 <= sections.size <= 3
    and 1 <= motifs.size <= 4
    and 1 <= lyric.size <= 5
    and slips.size <= 2

// A mark as it's sung. `bar` is its bar's place on the sheet, and `written` that in the file.
pub data Event { bar: Int, time: Int, sound: Sound, has_breath: Bool = false, written: Int = 0 }

pub data PlannedBar { beats: Int, opening: Text = "| ", closing: Text = "" }
pub data Turn { index: Int, is_again: Bool = false }

// One voice's file, with its bars in the order that they're sung.
pub data Score { notation: Text, bars: List<PlannedBar>, turns: List<Turn>, events: List<Event> }

pub fn Turn.label(self) -> Text { "{@index + 1}{if @is_again { " (again)" } else { "" }}" }

pub fn Draft.pickup_beats(self) -> Int { Int(@pickup) % @beats }

pub fn Draft.has_slip(self, fault: Fault, voice: Voice, at: Int, count: Int) -> Bool {
  @slips.any(slip => slip.fault == fault and slip.voice == voice and Int(slip.place) % count == at)
}

// Returns the bars as they should be written, and the order in which they're sung.
pub fn Draft.plan(self) -> (List<PlannedBar>, List<Turn>) {
  full = PlannedBar { beats: @beats }
  pickup = @pickup_beats()
  var pieces = List<(List<PlannedBar>, List<Int>)>()
  if pickup > 0 { pieces.push(([PlannedBar { beats: pickup }], [0])) }
  for section in @sections {
    pieces.push(match section {
      :plain => ([full], [0])
      :repeated => (
        [PlannedBar { ..full, opening: "|: " }, PlannedBar { ..full, closing: ":|" }],
        [0, 1, 0, 1],
      )
      :with_endings => (
        [
          PlannedBar { ..full, opening: "|: " },
          PlannedBar { ..full, opening: "| [1 ", closing: ":|" },
          PlannedBar { ..full, opening: "| [2 " },
        ],
        [0, 1, 0, 2],
      )
      :divided => (
        [
          PlannedBar { beats: @beats - 1 },
          PlannedBar { beats: 1, opening: "|: " },
          PlannedBar { beats: @beats - 1, closing: ":|" },
          PlannedBar { beats: 1 },
        ],
        [0, 1, 2, 1, 2, 3],
      )
      :double_barred =>
        ([PlannedBar { beats: @beats - 1 }, PlannedBar { beats: 1, opening: "|| " }], [0, 1])
    })
  }

  if @ends_short { pieces.push(([PlannedBar { beats: @beats - pickup }], [0])) }

  var bars = List<PlannedBar>(), turns = List<Turn>()
  for (written, order) in pieces {
    for at, index in order {
      turns.push(Turn { index: bars.size + index, is_again: order[..at].has(index) })
    }

    bars.extend(written)
  }

  (bars, turns)
}

pub fn Draft.score(self, voice: Voice) -> Score {
  var (bars, turns) = @plan()

  // Only the first slip may change the order of the bars, so that most voices keep to the plan.
  if @slips.first() is some(slip) and slip.voice == voice {
    place = Int(slip.place) % bars.size
    if slip.fault == :lost_bar_line { join_bars(edit bars, edit turns, place) }
    if slip.fault == :extra_bar_line { cut_bar(edit bars, edit turns, place, 1) }
    if slip.fault == :no_signs {
      bars = bars.map(bar => PlannedBar { beats: bar.beats })
      turns = List.filled_by(bars.size, index => Turn { index })
    }
  }

  count = bars.size
  motif = @motifs[Int(voice) % @motifs.size]
  var notation = "", written = List<List<Event>>(), next_beat = 0
  for index in 0..count {
    edit bar = bars[index]
    if @has_slip(:short_bar, voice, index, count) { bar.beats = max(bar.beats - 1, 1) }
    if @has_slip(:long_bar, voice, index, count) { bar.beats += 1 }
    if @has_slip(:other_line, voice, index, count) and bar.opening is "| " | "|| " {
      bar.opening = if bar.opening == "| " { "|| " } else { "| " }
    }

    beats = List.filled_by(bar.beats, at => motif[(next_beat + at) % motif.size])
    next_beat += bar.beats
    (text, events) = type_bar(beats, @has_slip(:loose_marks, voice, index, count))
    notation.add("{bar.opening}{text} {bar.closing}")
    written.push(events)
  }

  var events = List<Event>()
  for bar, turn in turns {
    events.append(written[turn.index].map(event => Event { ..event, bar, written: turn.index }))
  }

  Score { notation, bars, turns, events }
}

// Each voice's file, from the soprano down.
pub fn Draft.tune(self) -> List<Text> { Voice.all.map(voice => @score(voice).notation) }

// Takes out the bar line after this bar, if there's one with no repeat sign or ending.
pub fn join_bars(edit bars: List<PlannedBar>, edit turns: List<Turn>, at: Int) {
  if bars[at].closing != "" or bars.get(at + 1)?.opening is not some("| " | "|| ") { return }
  next = bars.remove(at + 1)
  bars[at].beats += next.beats
  bars[at].closing = next.closing
  turns.retain(turn => turn.index != at + 1)
  for edit turn in turns {
    if turn.index > at { turn.index -= 1 }
  }
}

// Puts a bar line after this many of the bar's beats, if it has more.
pub fn cut_bar(edit bars: List<PlannedBar>, edit turns: List<Turn>, at: Int, beats: Int) {
  whole = bars[at]
  if whole.beats <= beats { return }
  bars[at] = PlannedBar { beats, opening: whole.opening }
  bars.insert(at + 1, PlannedBar { beats: whole.beats - beats, closing: whole.closing })
  var sung = List<Turn>()
  for turn in turns {
    if turn.index <= at { sung.push(turn) }
    if turn.index >= at { sung.push(Turn { ..turn, index: turn.index + 1 }) }
  }

  turns = sung
}

// A loose bar is typed just as it was generated. In any other, each hold and underscore has a note
// before it, and a breath comes only at the end of a beat.
pub fn type_bar(beats: [Beat], is_loose: Bool) -> (Text, List<Event>) {
  var texts = List<Text>(), events = List<Event>()
  for count, beat in beats {
    var text = ""
    dividers = beat.rhythm.pattern.split('x').list()
    onsets = beat.rhythm.onsets.words().filter_map(word => word.to_int())
    for at, onset in onsets {
      var sound = beat.sounds[at]
      if not is_loose and not is_sounding(events) and sound is :hold | :carried(_) {
        sound = :note(Pitch { degree: :s })
      }

      has_breath = beat.breaths[at] and (is_loose or at == onsets.size - 1)
      text.add("{dividers[at]}{sound.written()}{if has_breath { " /" } else { "" }}")
      events.push(Event { bar: 0, time: count * 100 + onset, sound, has_breath })
    }

    texts.push(text)
  }

  (texts.join(" : "), events)
}

pub fn is_sounding(before: [Event]) -> Bool {
  before.last_where(event => event.sound is not :hold) is some(last) and last.sound is not :rest
}

// The indexes of the notes that take a syllable, from one breath to the next.
pub fn Score.phrases(self) -> List<List<Int>> {
  var phrases: List<List<Int>> = [[]]
  for at, event in @events {
    if event.sound is :note(_) { phrases[phrases.size - 1].push(at) }
    if event.has_breath { phrases.push([]) }
  }

  phrases.filter(notes => not notes.is_empty())
}

// A voice's lines, as they're sung. A phrase that's repeated gets the same words again.
pub fn Draft.lines(self, voice: Voice, verse: Int) -> List<List<Text>> {
  score = @score(voice)
  phrases = score.phrases()
  var lines = List<List<Text>>()
  for at, notes in phrases {
    if @has_slip(:lost_line, voice, at, phrases.size) { continue }
    var size = notes.size
    if @has_slip(:short_line, voice, at, phrases.size) { size = max(size - verse, 1) }
    if @has_slip(:long_line, voice, at, phrases.size) { size += verse }
    lines.push(@line(size, score.events[notes[0]].written + verse))
  }

  if @has_slip(:extra_line, voice, 0, 1) { lines.push(@line(2, verse)) }
  lines
}

fn Draft.line(self, size: Int, start: Int) -> List<Text> {
  var line = List<Text>()
  for at in start..start + size {
    word = @lyric[at % @lyric.size]
    line.push(if word.is_carried and at > start { "_" } else { word.syllable.typed })
  }

  line
}

pub const title = "ʻO le Aga\u{304}ga Paʻia ma le Tamā"
pub const verse_count = 2

// The text of hymn.txt, which is none if nobody has anything to sing.
pub fn Draft.words(self) -> Text? {
  var text = "title: {title}\nkey: Bb\nbeats: {@beats}\n"
  if @pickup_beats() > 0 { text.add("pickup: {@pickup_beats()}\n") }
  for verse in 1..=verse_count {
    typed = type_lines(Voice.all.map(voice => @lines(voice, verse)))
    if typed.is_empty() { return none }
    text.add("\n{with_repeat_signs(typed).join("\n")}\n")
  }

  text
}

// Voices share a typed line wherever they have the same words.
fn type_lines(sung: [List<List<Text>>]) -> List<Text> {
  var typed = List<Text>()
  for at in 0..(sung.map(lines => lines.size).max() else 0) {
    var letters = Map<Text, Text>()
    for voice, lines in sung {
      line = lines.get(at) else continue
      letters.get_or_insert(line.join(" ").replace("- ", "-").replace(" _", "_"), "")
        .add("SATB"[voice..voice + 1])
    }

    for line, singers in letters {
      typed.push(if singers == "SATB" { line } else { "[{singers}] {line}" })
    }
  }

  typed
}

// Writes the first lines that come twice running as a repeat.
fn with_repeat_signs(take lines: List<Text>) -> List<Text> {
  for start in 0..lines.size {
    for size in 1..=(lines.size - start) / 2 {
      end = start + size
      if lines[start..end] != lines[end..end + size] { continue }
      lines.remove_range(end, end + size)
      lines[start] = "|: {lines[start]}"
      lines[end - 1].add(" :|")
      return lines
    }
  }

  lines
}

pub data SungPhrase { notes: List<Int>, syllables: List<Text> }

// Each phrase gets a line, and the last gets all that remain, even in a voice with no notes.
pub fn Draft.sung(self, voice: Voice, verse: Int) -> List<SungPhrase> {
  var phrases = @score(voice).phrases().map(notes => SungPhrase { notes, syllables: [] })
  if phrases.is_empty() { phrases.push(SungPhrase { notes: [], syllables: [] }) }
  for at, line in @lines(voice, verse) { phrases[min(at, phrases.size - 1)].syllables.extend(line) }
  phrases
}
