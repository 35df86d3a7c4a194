// Reads a hymn's folder, where legacy/voices.py stores a file for each voice.
import io
import ./hymn { Hymn, Part }
import ./music { Voice }
import ./reader
import ./words

const words_file = "hymn.txt"

// A hymn that can't be read. The message begins with the file's name.
pub data BadFile { message: Text }

pub fn BadFile.of_voice(voice: Voice, reason: Str) -> BadFile {
  BadFile { message: "{voice_file(voice)}: {reason}" }
}

fn voice_file(voice: Voice) -> Text { "{voice.name}.txt" }

fn read_file(folder: Path, name: Str) -> Text {
  io.read_text("{folder}/{name}") catch e { fail BadFile { message: "{name}: {e.reason}" } }
}

pub fn read_notation(folder: Path, voice: Voice) -> Text { read_file(folder, voice_file(voice)) }

fn read_part(folder: Path, voice: Voice) -> Part {
  notation = read_notation(folder, voice)
  written = reader.read_bars(notation) catch e { fail BadFile.of_voice(voice, e.message()) }
  Part.unfolded(voice, written) catch e {
    fail BadFile.of_voice(voice, "bar {e.index + 1}: {e.mistake.message}")
  }
}

pub fn read_hymn(folder: Path) -> Hymn {
  text = read_file(folder, words_file)
  typed = words.read_words(text) catch e { fail BadFile { message: "{words_file}: {e.message}" } }
  parts = Voice.all.map(voice => read_part(folder, voice))
  Hymn { heading: typed.heading, parts, verses: typed.verses }
}
