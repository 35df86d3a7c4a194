// Sets the new reader's notes against the Python reader's.
import ./music { Bar, Mark }
import ./old_reader { OldReader, Reading }
import ./reader

// Returns a line for each bar that the readers disagree about. If both refuse the same bar, the
// notation is at fault, and this fails with the reason.
pub fn disagreements(notation: Str) -> List<Text> {
  // The readers are said to agree exactly when both read it all, and find the same bars.
  claim (succeeds and result.is_empty())
    == (reader.read_bars(notation) returns bars and OldReader.read(notation) returned :bars(bars))

  reading = OldReader.read(notation)
  new_bars = reader.read_bars(notation) catch unreadable {
    if reading == :refused_at(unreadable.bar) { fail unreadable }
    return ["{outcome(reading)}, but the new one stops at {unreadable.message()}"]
  }

  match reading {
    :bars(old_bars) => differences(old_bars, new_bars)
    :refused_at(_) => ["{outcome(reading)}, but the new one reads it all"]
  }
}

fn outcome(reading: Reading) -> Text {
  match reading {
    :bars(_) => "the old reader reads it all"
    :refused_at(bar) => "the old reader stops at bar {bar}"
  }
}

fn differences(old_bars: [Bar], new_bars: [Bar]) -> List<Text> {
  claim result.is_empty() == (old_bars == new_bars)

  var lines = List<Text>()
  for at in 0..min(old_bars.size, new_bars.size) {
    if old_bars[at] != new_bars[at] {
      lines.push("bar {at + 1}: {first_difference(old_bars[at], new_bars[at])}")
    }
  }

  if old_bars.size != new_bars.size {
    lines.push("the old reader ends at bar {old_bars.size}, and the new one at bar {new_bars.size}")
  }

  lines
}

fn first_difference(old_bar: Bar, new_bar: Bar) -> Text {
  for at in 0..max(old_bar.marks.size, new_bar.marks.size) {
    old_mark = describe(old_bar.marks, at)
    new_mark = describe(new_bar.marks, at)
    if old_mark != new_mark {
      return "note {at + 1} is {old_mark} to the old reader, and {new_mark} to the new one"
    }
  }

  if old_bar.signs != new_bar.signs { return "the readers find different repeat signs" }
  "only one reader finds a double bar before it"
}

fn describe(marks: [Mark], at: Int) -> Text {
  mark = marks.get(at) else return "missing"
  breath = if mark.has_breath { "/" } else { "" }
  "{mark.sound.written()}{breath} for {mark.ticks}/{music.ticks_per_beat} of a beat"
}
