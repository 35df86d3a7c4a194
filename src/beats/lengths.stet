// Names the bars whose length doesn't fit the meter, or differs from the other voices'.
import ../hymn { Misfit, Part, names }
import ../music { Voice, length_of }
import ../words { Meter }
import ./meter { fits_meter, keeps_meter, usual_beats }
import ./order { all_in_order }
import ./survey { Survey, numbers_match }

pub fn wrong_lengths(surveys: [Survey]) -> List<Misfit> {
  claim every survey in surveys { names_bad_bars(result, survey.part, survey.meter) }
  claim if result.is_empty() { all_lengths_fit(surveys) }
  claim if all_lengths_fit(surveys) and all_in_order(surveys) { result.is_empty() }

  surveys.flat_map(survey => misfits_of(survey, surveys))
}

fn misfits_of(survey: Survey, surveys: [Survey]) -> List<Misfit> {
  claim names_bad_bars(result, survey.part, survey.meter)
  claim result.is_empty()
    == every at in 0..survey.part.bars.size { fault_at(survey, at, surveys) is none }

  var found = List<Misfit>()
  for at, sung in survey.part.bars {
    if fault_at(survey, at, surveys) is some(fault) {
      found.push(survey.part.misfit(at, at, fault.reason(sung.bar.beats(), survey.meter)))
    }
  }

  found
}

data BarLength { voice: Voice, beats: Int }

// What's wrong with a bar's length.
type Fault =
  | should_be(Int)           // It doesn't fit the meter, and needs this many beats.
  | not_made_up              // It's rightly short, but lacks its other half.
  | differs_from(BarLength)  // It fits the meter, but the voices agree on another length.

fn fault_at(survey: Survey, at: Int, surveys: [Survey]) -> Fault? {
  sung = survey.part.bars[at]
  beats = sung.bar.beats()
  agreed = agreed_length(surveys, at, sung.visit.index, peers_of(survey, at, surveys))
  if survey.fits[at] {
    theirs = try agreed
    return if beats == theirs.beats { none } else { :differs_from(theirs) }
  }

  wanted = agreed?.beats else usual_beats(survey.meter, at)
  if beats == wanted { :not_made_up } else { :should_be(wanted) }
}

fn Fault.reason(self, beats: Int, meter: Meter) -> Text {
  length = beats.with_noun("beat", "beats")
  match self {
    :should_be(wanted) => "{length} where there should be {wanted}"
    :not_made_up =>
      "{length}, and nothing across a repeat sign or a double bar makes it up to {meter.beats}"
    :differs_from(theirs) => "{length} where the {theirs.voice.name} has {theirs.beats}"
  }
}

// The voices that a bar's length is set against.
type Peers =
  | nobody
  | singing_along  // those that are singing the same written bar at the same time
  | everyone       // also those that their repeats have taken elsewhere

fn peers_of(survey: Survey, at: Int, surveys: [Survey]) -> Peers {
  if not survey.is_compared(at) { return :nobody }

  // This bar is named whatever the others have, so any of them may help to say what it should be.
  if not survey.fits[at] { return :everyone }

  // A bar that fits mustn't be named for differing from one that may only share its number.
  if numbers_match(surveys) { :everyone } else { :singing_along }
}

// Some bars have a choice of lengths. A peer has a say if its own bar fits the meter and is
// compared. Most of those are taken as right, or the highest in a tie.
fn agreed_length(surveys: [Survey], at: Int, written: Size, peers: Peers) -> BarLength? {
  // There's a length if any peer that's singing the bar here has a say.
  claim result is not none or peers is :nobody or every survey in surveys {
    length_at(survey.part, at, written) is none or not has_say(survey, at)
  }

  // The length is one that the named voice gives that written bar.
  claim if result is some(agreed) {
    any survey in surveys {
      survey.part.voice == agreed.voice and any position in 0..survey.part.bars.size {
        length_at(survey.part, position, written) == agreed.beats
      }
    }
  }

  // If all the voices are singing that bar here, it's a length that one of them has here.
  claim if result is some(agreed)
      and every survey in surveys { length_at(survey.part, at, written) is not none } {
    any survey in surveys { length_at(survey.part, at, written) == agreed.beats }
  }

  lengths = surveys.filter_map(survey => {
    position = try find_bar(survey, at, written, peers)
    if not survey.fits[position] or not survey.is_compared(position) { return none }
    BarLength { voice: survey.part.voice, beats: survey.part.bars[position].bar.beats() }
  })

  lengths.min_by(length => lengths.count(other => other.beats != length.beats))
}

// Where a voice sings the written bar, if it's one of the peers. One that's elsewhere in its
// repeats is taken at the first time that it sings the bar.
fn find_bar(survey: Survey, at: Int, written: Size, peers: Peers) -> Int? {
  is_singing_along = survey.part.bars.get(at)?.visit.index == written
  match peers {
    :nobody => none
    :singing_along => if is_singing_along { at } else { none }
    :everyone => if is_singing_along { at } else { survey.first_times.get(written) }
  }
}

pub spec fn names_bad_bars(found: [Misfit], part: Part, meter: Meter) -> Bool {
  every at in 0..part.bars.size {
    fits_meter(part.bars, meter, at) or any misfit in found { names(misfit, part, at) }
  }
}

// Wherever the two are at the same written bar, they give it the same length.
pub spec fn same_lengths(part: Part, other: Part) -> Bool {
  every at in 0..min(part.bars.size, other.bars.size) {
    part.bars[at].visit.index != other.bars[at].visit.index
      or length_of(part.bars[at].bar) == length_of(other.bars[at].bar)
  }
}

spec fn all_lengths_fit(surveys: [Survey]) -> Bool {
  every survey in surveys {
    keeps_meter(survey.part, survey.meter)
      and every other in surveys { same_lengths(survey.part, other.part) }
  }
}

spec fn length_at(part: Part, at: Int, written: Size) -> Int? {
  sung = try part.bars.get(at)
  if sung.visit.index == written { length_of(sung.bar) } else { none }
}

spec fn has_say(survey: Survey, at: Int) -> Bool {
  survey.fits.get(at) == true and at < survey.compared
}
