// Reads a hymn's folder, where legacy/voices.py stores a file for each voice.
import io
import ./music { Voice }

// A hymn that can't be read. The message begins with the file's name.
pub data BadFile { message: Text }

pub fn BadFile.of_voice(voice: Voice, reason: Str) -> BadFile {
  BadFile { message: "{voice_file(voice)}: {reason}" }
}

fn voice_file(voice: Voice) -> Text { "{voice.name}.txt" }

fn read_file(hymn: Path, name: Str) -> Text {
  io.read_text("{hymn}/{name}") catch e { fail BadFile { message: "{name}: {e.reason}" } }
}

pub fn read_notation(hymn: Path, voice: Voice) -> Text { read_file(hymn, voice_file(voice)) }
