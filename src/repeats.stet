// Works out the order in which bars are sung. A verse's lines use the same signs.
import ./music { Signs }

// One singing of the bar at `index`.
pub data Visit { index: Size, is_again: Bool = false }

pub fn Visit.label(self) -> Text {
  if @is_again { "{@index + 1} (again)" } else { "{@index + 1}" }
}

pub table Mistake | message: Str {
  unclosed        | "this |: has no :| of its own"
  open_ending     | "this [1 has no :| of its own"
  stray_ending    | "[2 has to come straight after a first ending"
}

pub data BadSign { index: Size, mistake: Mistake }

// A :| goes back to the last |:. With no |:, it goes back to just after the last :|, or else to the
// start. The second time through stops where the first ending begins.
pub fn unfold(bars: [Signs]) -> List<Visit> {
  claim if succeeds {
    every visit in result { visit.index < bars.size }
  }

  // Apart from the repeats, every bar is sung once, in its written order.
  claim if succeeds { first_visits(result) == range_list(0, bars.size) }

  var visits = List<Visit>(), start: Size = 0, first_ending: Size? = none
  var follows_first_ending = false
  for at, signs in bars {
    if signs.starts_repeat {
      check_unrepeated(bars[..at], start, first_ending)
      start = at
    }

    match signs.ending {
      some(:first) => {
        if first_ending is some(index) { fail BadSign { index, mistake: :open_ending } }
        first_ending = at
      }
      some(:second) => {
        if not follows_first_ending { fail BadSign { index: at, mistake: :stray_ending } }
      }
      none => {}
    }

    visits.push(Visit { index: at })
    follows_first_ending = signs.ends_repeat and first_ending is not none
    if signs.ends_repeat {
      end = first_ending.take() else (at + 1)
      for index in start..end { visits.push(Visit { index, is_again: true }) }
      start = at + 1
    }
  }

  check_unrepeated(bars, start, first_ending)
  visits
}

// No :| closes the bars from `start` on, so they mustn't have a sign that needs one.
fn check_unrepeated(bars: [Signs], start: Size, first_ending: Size?) {
  if bars.get(start) is some(signs) and signs.starts_repeat {
    fail BadSign { index: start, mistake: :unclosed }
  }

  if first_ending is some(index) { fail BadSign { index, mistake: :open_ending } }
}

pub spec fn first_visits(visits: [Visit]) -> [Int] {
  visits.filter(visit => not visit.is_again).map(visit => visit.index)
}
