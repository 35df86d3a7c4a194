"""The Python side of old_reader.stet. It only translates the older reader's values into Stet's."""

import voices
from stet import Bar, Degree, Ending, Mark, Octave, Pitch, Reading, Signs, Sound

TICKS_PER_BEAT = 12
OCTAVES = {-2: Octave.lowest, -1: Octave.low, 0: Octave.middle, 1: Octave.high, 2: Octave.highest}
ENDINGS = {None: None, 1: Ending.first, 2: Ending.second}


def to_sound(note):
    if note.name == "-":
        return Sound.hold
    if note.name == "0":
        return Sound.rest
    pitch = Pitch(Degree(note.name), OCTAVES[note.octave])
    return Sound.carried(pitch) if note.carried else Sound.note(pitch)


def to_bar(bar):
    marks = [Mark(to_sound(note), int(note.beats * TICKS_PER_BEAT), note.breath) for note in bar.notes]
    signs = Signs(bar.starts_repeat, bar.ends_repeat, ENDINGS[bar.ending])
    return Bar(marks, signs, bar.follows_double_bar)


def read(notation):
    try:
        return Reading.bars([to_bar(bar) for bar in voices.read_notation(notation)])
    except voices.NotationError as error:
        return Reading.refused_at(error.bar)
