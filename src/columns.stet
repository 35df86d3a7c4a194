// Lines up one bar of several voices, with a column for each moment at which any of them moves.
part proofs/columns

import ./music { Mark }

// What one voice is doing in a column. The number is the index of its mark.
pub type Cell = begins(Size) | goes_on(Size) | ended

// The tick is counted from the bar line.
pub data Column { tick: Size, cells: List<Cell> }

spec fn onset(marks: [Mark], index: Int) -> Int { marks[..index].sum(mark => Int(mark.ticks)) }

spec fn is_true_at(cell: Cell, marks: [Mark], tick: Int) -> Bool {
  match cell {
    :begins(index) => index < marks.size and onset(marks, index) == tick
    :goes_on(index) => index < marks.size and onset(marks, index) < tick < onset(marks, index + 1)
    :ended => onset(marks, marks.size) <= tick
  }
}

pub fn line_up(voices: [List<Mark>]) -> List<Column> {
  // The columns are in order of time, so no moment has two.
  claim every at in 1..result.size { result[at - 1].tick < result[at].tick }

  // A column has what each voice is doing at its moment.
  claim every column in result {
    column.cells.size == voices.size
      and every voice, marks in voices { is_true_at(column.cells[voice], marks, column.tick) }
  }

  // Every mark is shown, in the column for the moment that it begins.
  claim every voice, marks in voices {
    every index in 0..marks.size {
      any column in result {
        column.tick == onset(marks, index) and column.cells[voice] == :begins(index)
      }
    }
  }

  timelines = voices.map(marks => timeline(marks))
  length = timelines.map(line => line.size).max() else 0
  var columns = List<Column>()
  for tick in 0..length {
    invariant every voice, line in timelines {
      every past, cell in line {
        if past < tick and cell is :begins(_) {
          any column in columns { column.tick == past and column.cells[voice] == cell }
        }
      }
    }

    cells: List<Cell> = timelines.map(line => line.get(tick) else :ended)
    if cells.any(cell => cell is :begins(_)) { columns.push(Column { tick, cells }) }
  }

  columns
}

// Returns what a voice is doing at each tick of its bar.
fn timeline(marks: [Mark]) -> List<Cell> {
  claim result.size == onset(marks, marks.size)
  claim every tick, cell in result { is_true_at(cell, marks, tick) }
  claim every index in 0..marks.size { result.get(onset(marks, index)) == :begins(index) }

  var cells = List<Cell>()
  for index, mark in marks {
    cells.push(:begins(index))
    cells.grow_by(mark.ticks - 1, :goes_on(index))
  }

  cells
}

// A breath goes in the last column that shows its mark, so that nobody breathes early. A rest is
// shown only where it begins.
pub fn is_breath_at(columns: [Column], at: Int, voice: Int, marks: [Mark]) -> Bool {
  goes_on = columns.get(at + 1) is some(next) and next.cells[voice] is :goes_on(_)
  match columns[at].cells[voice] {
    :begins(index) => marks[index].has_breath and (marks[index].sound is :rest or not goes_on)
    :goes_on(index) => marks[index].has_breath and marks[index].sound is not :rest and not goes_on
    :ended => false
  }
}

// Every mark with a breath gets it in exactly one column, and no other column has a breath.
pub proof fn each_breath_once(voices: [List<Mark>], columns: List<Column>, voice: Int) {
  require 0 <= voice < voices.size

  require line_up(voices) returns _ and columns == line_up(voices)

  spec marks = voices[voice]
  claim every at, column in columns {
    if is_breath_at(columns, at, voice, marks) {
      shown(column.cells[voice], marks) is some(index) and marks[index].has_breath
    }
  }

  claim every index, mark in marks {
    not mark.has_breath or is_taken(columns, voice, marks, index)
  }

  // No later column shows that mark, so the breath is neither early nor printed twice.
  claim every at, column in columns {
    every later in at + 1..columns.size {
      not is_breath_at(columns, at, voice, marks)
        or shown(columns[later].cells[voice], marks) != shown(column.cells[voice], marks)
    }
  }

  onsets_in_order(marks)
  ticks_in_order(columns, columns.size)
  prove every at, column in columns {
    if shown(column.cells[voice], marks) is some(index) and marks[index].has_breath {
      is_taken(columns, voice, marks, index)
    }
  } by {
    breath_follows(voices, columns, voice, at)
  }
}

spec fn is_taken(columns: [Column], voice: Int, marks: [Mark], index: Int) -> Bool {
  any at, column in columns {
    is_breath_at(columns, at, voice, marks) and shown(column.cells[voice], marks) == index
  }
}

// The mark that a cell shows, by its name or as a bare dash.
spec fn shown(cell: Cell, marks: [Mark]) -> Int? {
  match cell {
    :begins(index) => index
    :goes_on(index) => if marks.get(index)?.sound == :rest { none } else { index }
    :ended => none
  }
}
