"""Stores and reads a hymn's voices, one at a time.

    python3 voices.py store HYMN VOICE < NOTATION
    python3 voices.py read HYMN VOICE

A hymn is a folder with a file for each voice. This is the older reader: it knows nothing of verses
or of the other voices, and it notes repeat signs without following them.
"""

import argparse
import os
import re
import sys
from dataclasses import dataclass, replace
from fractions import Fraction
from pathlib import Path

VOICES = ("soprano", "alto", "tenor", "bass")
OCTAVES = {"2": -2, "1": -1, None: 0, "'": 1, "''": 2}
SPACES = " \t\r\n"
NOTE = re.compile(
    r"""(?: (?P<carried>_)? (?P<name>[drfsl]e|[rmslt]a|[drmfslt]) (?P<octave>''|'|1|2)?
          | (?P<sign>[-0]) )
        (?P<breath>[ \t\r\n]*/)?""",
    re.VERBOSE,
)


class NotationError(ValueError):
    """The notation can't be read, starting at this bar."""

    def __init__(self, bar, reason):
        super().__init__(f"bar {bar}: {reason}")
        self.bar = bar


@dataclass(frozen=True)
class Note:
    name: str  # A pitch such as "d" or "fe", "-" for a hold, or "0" for a rest.
    beats: Fraction
    octave: int = 0
    carried: bool = False  # It goes on with the syllable of the note before.
    breath: bool = False  # A line of words ends here.


@dataclass(frozen=True)
class Bar:
    notes: list[Note]
    starts_repeat: bool = False
    ends_repeat: bool = False
    ending: int | None = None
    follows_double_bar: bool = False


def voice_path(hymn, voice):
    if voice not in VOICES:
        raise ValueError(f"there's no voice named {voice!r}")
    return Path(hymn) / f"{voice}.txt"


def store_voice(hymn, voice, notation):
    """Saves one voice as it was typed. Notation that can't be read leaves the old file alone."""
    path = voice_path(hymn, voice)
    read_notation(notation)
    path.parent.mkdir(parents=True, exist_ok=True)
    draft = path.with_suffix(f".{os.getpid()}.new")
    try:
        with draft.open("wb") as file:
            file.write(notation.encode())
            file.flush()
            os.fsync(file.fileno())
        draft.replace(path)
    finally:
        draft.unlink(missing_ok=True)


def read_voice(hymn, voice):
    return read_notation(voice_path(hymn, voice).read_bytes().decode())


def read_notation(notation):
    """Returns one voice's bars, as they're written."""
    notation = notation.removeprefix("\ufeff").strip(SPACES)
    bars, last_end = [], 0
    for found in re.finditer(r"[^|]+", notation):
        text = found.group()
        if "\n" in text and not text.strip(SPACES):
            continue  # One line ends with a bar line, and the next begins with one.
        try:
            bar = _read_bar(text, found.start() > 0, found.end() < len(notation))
        except ValueError as error:
            raise NotationError(len(bars) + 1, error) from None
        bars.append(replace(bar, follows_double_bar="||" in notation[last_end : found.start()]))
        last_end = found.end()
    if not bars:
        raise NotationError(1, "there are no notes")
    return bars


def _read_bar(text, follows_line, precedes_line):
    starts_repeat = follows_line and text.startswith(":")
    if starts_repeat:
        text = text[1:]
    ends_repeat = precedes_line and text.endswith(":")
    if ends_repeat:
        text = text[:-1]

    text, ending = text.strip(SPACES), None
    if text.startswith(("[1", "[2")):
        text, ending = text[2:], int(text[1])

    notes = [_read_note(*share) for beat in text.split(":") for share in _divide(beat)]
    return Bar(notes, starts_repeat, ends_repeat, ending)


def _divide(beat):
    """Yields the text of each note in a beat, with its share of the beat."""
    halves = beat.replace(".,", ".-,").split(".")
    allowed_counts = {1: (1, 3), 2: (1, 2)}.get(len(halves), ())
    for half in halves:
        texts = half.split(",")
        if len(texts) not in allowed_counts:
            raise _refusal("can't divide the beat {!r}", beat.strip(SPACES))
        for text in texts:
            yield text.strip(SPACES), Fraction(1, len(halves) * len(texts))


def _read_note(text, beats):
    found = NOTE.fullmatch(text)
    if not found:
        raise _refusal("{!r} isn't a note", text)
    return Note(
        found["name"] or found["sign"],
        beats,
        OCTAVES[found["octave"]],
        carried=bool(found["carried"]),
        breath=bool(found["breath"]),
    )


def _refusal(wording, text):
    """Returns an error that quotes the notation on one line."""
    hint = " (is a bar line missing?)" if re.search("[\r\n]", text) else ""
    return ValueError(wording.format(re.sub(f"[{SPACES}]+", " ", text)) + hint)


def main():
    parser = argparse.ArgumentParser(description="Stores or reads one voice of a hymn.")
    parser.add_argument("action", choices=("store", "read"))
    parser.add_argument("hymn")
    parser.add_argument("voice", choices=VOICES)
    args = parser.parse_args()
    try:
        if args.action == "store":
            store_voice(args.hymn, args.voice, sys.stdin.buffer.read().decode())
            return
        print("bar", "note", "octave", "beats", sep="\t")
        for number, bar in enumerate(read_voice(args.hymn, args.voice), 1):
            for note in bar.notes:
                print(number, note.name, note.octave, note.beats, sep="\t")
    except (OSError, ValueError) as error:
        sys.exit(f"voices: {error}")


if __name__ == "__main__":
    main()
