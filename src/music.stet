// What one voice's notation says, once it has been read.

pub table Voice | letter: Str {
  soprano       | "S"
  alto          | "A"
  tenor         | "T"
  bass          | "B"
}

// Twelve is the least number that divides into halves, thirds and quarters.
pub const ticks_per_beat = 12

pub type Ticks = Int where 1 <= it <= ticks_per_beat

// The steps of the scale, by their written names. A sharp ends in e, and a flat in a.
pub type Degree = d | de | ra | r | re | ma | m | f | fe | sa | s | se | la | l | le | ta | t

pub table Octave | suffix: Str {
  lowest         | "2"
  low            | "1"
  middle         | ""
  high           | "'"
  highest        | "''"
}

pub data Pitch { degree: Degree, octave: Octave = :middle }

pub type Sound =
  | note(Pitch)     // begins a syllable
  | carried(Pitch)  // goes on with the syllable of the note before
  | hold            // lengthens the note or the rest before
  | rest

// One note, hold or rest. If it has a breath, a line of words ends with it.
pub data Mark { sound: Sound, ticks: Ticks = ticks_per_beat, has_breath: Bool = false }

pub type Ending = first | second
pub data Signs { starts_repeat: Bool = false, ends_repeat: Bool = false, ending: Ending? = none }
pub data Bar { marks: List<Mark>, signs: Signs = Signs {}, follows_double_bar: Bool = false }

pub fn Pitch.written(self) -> Text { "{@degree.name}{@octave.suffix}" }

pub fn Sound.written(self) -> Text {
  match self {
    :note(pitch) => pitch.written()
    :carried(pitch) => "_{pitch.written()}"
    :hold => "-"
    :rest => "0"
  }
}

pub fn Bar.beats(self) -> Int {
  claim result == length_of(self)

  @marks.sum(mark => Int(mark.ticks)) / ticks_per_beat
}

// A bar's length in whole beats.
pub spec fn length_of(bar: Bar) -> Int { bar.marks.sum(mark => Int(mark.ticks)) / ticks_per_beat }
