// Works out the order in which bars are sung. A verse's lines use the same signs.
import ./music { Signs }

// One singing of the bar at `index`.
pub data Visit { index: Size, is_again: Bool = false }

pub fn Visit.label(self) -> Text {
  if @is_again { "{@index + 1} (again)" } else { "{@index + 1}" }
}

pub table Mistake | message: Str {
  unclosed        | "this |: has no :| of its own"
  open_ending     | "this [1 has no :| of its own"
  stray_ending    | "[2 has to come straight after a first ending"
}

pub data BadSign { index: Size, mistake: Mistake }

// A :| goes back to the last |:. With no |:, it goes back to just after the last :|, or else to the
// start. The second time through stops where the first ending begins.
pub fn unfold(bars: [Signs]) -> List<Visit> {
  claim if succeeds {
    every visit in result { visit.index < bars.size }
  }

  // Apart from the repeats, every bar is sung once, in its written order.
  claim if succeeds { first_visits(result) == range_list(0, bars.size) }

  // Just the bars that the signs mark are repeated, once, and straight after their :|.
  claim if succeeds { steps_of(result) == sung_order(bars, bars.size) }

  // Signs are refused exactly when they don't pair up.
  claim succeeds == signs_pair_up(bars)

  var visits = List<Visit>(), start: Size = 0, first_ending: Size? = none
  var follows_first_ending = false
  for at, signs in bars {
    invariant start == section_start(bars, at) and start <= at
    invariant first_visits(visits) == range_list(0, at)
    invariant steps_of(visits) == sung_order(bars, at)
    invariant every past in 0..at { is_in_place(bars, past) }
    invariant is_repeat_open(bars, at) == (start < at and bars[start].starts_repeat)
    invariant is_ending_open(bars, at) == (first_ending is not none)
    invariant if first_ending is some(index) {
      start <= index < at and bars[index].ending == :first
    }

    invariant every index in start..(first_ending else at) { bars[index].ending != :first }
    invariant follows_first_ending == closes_first_ending(bars, at - 1)

    if signs.starts_repeat {
      check_unrepeated(bars[..at], start, first_ending)
      start = at
    }

    match signs.ending {
      some(:first) => {
        if first_ending is some(index) { fail BadSign { index, mistake: :open_ending } }
        first_ending = at
      }
      some(:second) => {
        if not follows_first_ending { fail BadSign { index: at, mistake: :stray_ending } }
      }
      none => {}
    }

    visits.push(Visit { index: at })
    follows_first_ending = signs.ends_repeat and first_ending is not none
    if signs.ends_repeat {
      end = first_ending.take() else (at + 1)
      prove end == repeat_end(bars, start, at + 1)
      spec first_time = visits
      for index in start..end {
        invariant first_visits(visits) == first_visits(first_time)
        invariant steps_of(visits) == steps_of(first_time) + second_time(start, index)

        visits.push(Visit { index, is_again: true })
      }

      start = at + 1
    }
  }

  check_unrepeated(bars, start, first_ending)
  visits
}

// No :| closes the bars from `start` on, so they mustn't have a sign that needs one.
fn check_unrepeated(bars: [Signs], start: Size, first_ending: Size?) {
  if bars.get(start) is some(signs) and signs.starts_repeat {
    fail BadSign { index: start, mistake: :unclosed }
  }

  if first_ending is some(index) { fail BadSign { index, mistake: :open_ending } }
}

pub spec fn first_visits(visits: [Visit]) -> [Int] {
  visits.filter(visit => not visit.is_again).map(visit => visit.index)
}

// Each visit's index, and whether it's the second time through.
pub spec fn steps_of(visits: [Visit]) -> [(Int, Bool)] {
  visits.map(visit => (Int(visit.index), visit.is_again))
}

// The order in which the first `count` bars are sung.
pub spec fn sung_order(bars: [Signs], count: Int) -> [(Int, Bool)] {
  if not (0 < count <= bars.size) { return [] }
  at = count - 1
  so_far = sung_order(bars, at) + [(at, false)]
  if not bars[at].ends_repeat { return so_far }

  start = if bars[at].starts_repeat { at } else { section_start(bars, at) }
  so_far + second_time(start, repeat_end(bars, start, count))
}

spec fn second_time(start: Int, end: Int) -> [(Int, Bool)] {
  range_list(start, end).map(index => (index, true))
}

// No bar is sung a third time, so a visit's label names one place on the sheet.
pub proof fn no_third_time(bars: [Signs], count: Int) {
  claim every later, step in sung_order(bars, count) {
    every earlier in 0..later { sung_order(bars, count)[earlier] != step }
  }

  claim every step in sung_order(bars, count) {
    step.0 < if step.1 { section_start(bars, count) } else { count }
  }

  if 0 < count <= bars.size { no_third_time(bars, count - 1) }
}

// Where the signs before bar `at` would send a :| back to.
spec fn section_start(bars: [Signs], at: Int) -> Int {
  if not (0 < at <= bars.size) { return 0 }
  before = bars[at - 1]
  if before.ends_repeat {
    at
  } else if before.starts_repeat {
    at - 1
  } else {
    section_start(bars, at - 1)
  }
}

// The second time through stops at the first ending, if there's one before `end`.
spec fn repeat_end(bars: [Signs], start: Int, end: Int) -> Int {
  if not (0 <= start <= end <= bars.size) { return end }
  if bars[start..end].find_where(signs => signs.ending == :first) is some(offset) {
    start + offset
  } else {
    end
  }
}

pub spec fn signs_pair_up(bars: [Signs]) -> Bool {
  not is_repeat_open(bars, bars.size)
    and not is_ending_open(bars, bars.size)
    and every at in 0..bars.size { is_in_place(bars, at) }
}

// Repeats and first endings don't nest, and a second ending follows a first.
spec fn is_in_place(bars: [Signs], at: Int) -> Bool {
  signs = bars.get(at) else return false
  if signs.starts_repeat and (is_repeat_open(bars, at) or is_ending_open(bars, at)) { return false }
  match signs.ending {
    some(:first) => not is_ending_open(bars, at)
    some(:second) => closes_first_ending(bars, at - 1)
    none => true
  }
}

// Whether a |: before bar `at` is still waiting for its :|.
spec fn is_repeat_open(bars: [Signs], at: Int) -> Bool {
  0 < at <= bars.size
    and not bars[at - 1].ends_repeat
    and (bars[at - 1].starts_repeat or is_repeat_open(bars, at - 1))
}

// Whether a [1 before bar `at` is still waiting for its :|.
spec fn is_ending_open(bars: [Signs], at: Int) -> Bool {
  0 < at <= bars.size
    and not bars[at - 1].ends_repeat
    and (bars[at - 1].ending == :first or is_ending_open(bars, at - 1))
}

spec fn closes_first_ending(bars: [Signs], at: Int) -> Bool {
  signs = bars.get(at) else return false
  signs.ends_repeat and (signs.ending == :first or is_ending_open(bars, at))
}
