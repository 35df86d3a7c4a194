// A hymn as it's sung, with its repeats unfolded.
import ./music { Bar, Voice }
import ./repeats { Visit }
import ./words { Heading, Verse }

pub data SungBar { visit: Visit, bar: Bar }

// A bar's position is its index here. The voices sing the bars at the same position together.
pub data Part { voice: Voice, bars: List<SungBar> }

pub data Hymn { heading: Heading, parts: List<Part>, verses: List<Verse> }

// What it is that doesn't fit.
pub type Subject = beats | verse(Int) | each_verse

// Something that doesn't fit, in the bars at these positions. `place` is their name.
pub data Misfit { first: Int, last: Int, place: Text, voice: Voice, subject: Subject, reason: Text }

pub fn Misfit.message(self) -> Text {
  claim result.contains(@voice.name) and result.contains(@reason)

  subject = match @subject {
    :beats => ""
    :verse(number) => "verse {number} "
    :each_verse => "each verse "
  }

  "{@place}, {@voice.name}: {subject}{@reason}"
}

pub fn Part.unfolded(voice: Voice, written: [Bar]) -> Part {
  claim if succeeds {
    repeats.first_visits(result.visits()) == range_list(0, written.size)
  }

  claim if succeeds {
    every sung in result.bars { written.get(sung.visit.index) == sung.bar }
  }

  claim succeeds == repeats.signs_pair_up(written.map(bar => bar.signs))
  claim if succeeds {
    repeats.steps_of(result.visits())
      == repeats.sung_order(written.map(bar => bar.signs), written.size)
  }

  visits = repeats.unfold(written.map(bar => bar.signs))
  Part { voice, bars: visits.map(visit => SungBar { visit, bar: written[visit.index] }) }
}

pub fn Part.visits(self) -> List<Visit> { @bars.map(sung => sung.visit) }

// Names the bars by their written numbers, so that they can be found in the voice's file.
pub fn Part.misfit(self, first: Int, last: Int, reason: Str, subject: Subject = :beats) -> Misfit {
  claim result.first == first and result.last == last
  claim result.voice == @voice and result.subject == subject and result.reason == reason

  from = @bars[first].visit.label()
  place = if first == last { "bar {from}" } else { "bars {from} to {@bars[last].visit.label()}" }
  Misfit { first, last, place, voice: @voice, subject, reason }
}

// Whether the misfit is in this voice's name, and takes in the bar at this position.
pub spec fn names(misfit: Misfit, part: Part, position: Int) -> Bool {
  misfit.first <= position <= misfit.last and misfit.voice == part.voice
}
