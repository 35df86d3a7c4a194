// The lemmas for each_breath_once.
part of columns

// A breath that isn't taken in this column is put off to the next, which shows the same mark.
proof fn breath_follows(voices: [List<Mark>], columns: List<Column>, voice: Int, at: Int) {
  require 0 <= voice < voices.size

  require line_up(voices) returns _ and columns == line_up(voices)

  spec marks = voices[voice]

  require 0 <= at < columns.size

  claim if shown(columns[at].cells[voice], marks) is some(index) and marks[index].has_breath {
    is_taken(columns, voice, marks, index)
  }

  decreases columns.size - at

  ticks_in_order(columns, columns.size)
  if at + 1 < columns.size and columns[at + 1].cells[voice] is :goes_on(index) {
    breath_follows(voices, columns, voice, at + 1)
  }
}

proof fn onsets_in_order(marks: [Mark]) {
  claim every later in 0..=marks.size {
    every earlier in 0..later { onset(marks, earlier) < onset(marks, later) }
  }
}

proof fn ticks_in_order(columns: [Column], count: Int) {
  require 0 <= count <= columns.size
  require every at in 1..columns.size { columns[at - 1].tick < columns[at].tick }
  claim every later in 0..count {
    every earlier in 0..later { columns[earlier].tick < columns[later].tick }
  }

  if count > 0 { ticks_in_order(columns, count - 1) }
}
