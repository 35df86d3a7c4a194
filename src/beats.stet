// Finds the bars whose beats don't fit the meter, or don't fit the other voices.
import ./beats/meter { fits_meter, fitting_bars, keeps_meter, usual_beats }
import ./hymn { Misfit, Part, names }
import ./music { Voice, length_of }
import ./words { Meter }

pub fn misfits(parts: [Part], meter: Meter) -> List<Misfit> {
  claim names_bad_bars(result, parts, meter)

  // Nothing is named exactly when every bar fits, and the voices stay together from start to end.
  claim result.is_empty() == every part in parts {
    not begins_with_hold(part)
      and keeps_meter(part, meter)
      and every other in parts { same_order(part, other) and same_lengths(part, other) }
  }

  found = parts.filter_map(opening_hold) + wrong_lengths(parts, meter) + wrong_turns(parts, meter)
  found.sorted_by(misfit => misfit.first)
}

fn opening_hold(part: Part) -> Misfit? {
  claim (result is not none) == begins_with_hold(part)

  if part.bars[0].bar.marks[0].sound is not :hold { return none }
  part.misfit(0, 0, "there's no note for - to hold (write 0 for a rest)")
}

// How many of the voice's bars, as they're sung, are compared with the other voices'. If the voices
// have different numbers of written bars, one that doesn't fit may have lost or gained a bar line.
// The bars after it would then be set against the wrong ones.
fn compared_count(part: Part, parts: [Part], meter: Meter) -> Int {
  claim 0 <= result <= part.bars.size
  claim if keeps_meter(part, meter) { result == part.bars.size }

  if have_same_count(parts) { return part.bars.size }
  first_bad = fitting_bars(part.bars, meter).find(false) else return part.bars.size
  first_bad + 1
}

// Whether the voices all have the same number of written bars.
fn have_same_count(parts: [Part]) -> Bool {
  counts = parts.map(part => part.bars.count(sung => not sung.visit.is_again))
  counts.min() == counts.max()
}

fn wrong_lengths(parts: [Part], meter: Meter) -> List<Misfit> {
  claim names_bad_bars(result, parts, meter)
  claim if result.is_empty() { all_lengths_fit(parts, meter) }
  claim if all_lengths_fit(parts, meter) and all_in_order(parts) { result.is_empty() }

  surveys = parts.map(part => Survey(part, parts, meter))
  same_count = have_same_count(parts)
  var found = List<Misfit>()
  for row, part in parts {
    invariant if found.is_empty() {
      every earlier in parts[..row] {
        keeps_meter(earlier, meter) and agrees(parts, surveys, earlier, earlier.bars.size)
      }
    } else {
      not (all_lengths_fit(parts, meter) and all_in_order(parts))
    }

    spec before = found
    for at, sung in part.bars {
      invariant names_bad_bars(found, parts[..row], meter)
      invariant every past in 0..at {
        surveys[row].fits[past] or any misfit in found { names(misfit, part, past) }
      }

      invariant if found.is_empty() {
        before.is_empty() and agrees(parts, surveys, part, at)
      } else {
        not (all_lengths_fit(parts, meter) and all_in_order(parts))
      }

      beats = sung.bar.beats()
      length = beats.with_noun("beat", "beats")
      fits = surveys[row].fits[at]

      // A voice that has lost or gained a bar numbers the rest differently. So a bar that fits
      // isn't named for differing from one that may only share its number.
      agreed = if at < surveys[row].compared {
        agreed_length(parts, surveys, at, sung.visit.index, looks_elsewhere: same_count or not fits)
      } else {
        none
      }

      if not fits {
        wanted = agreed?.beats else usual_beats(meter, at)
        reason = if beats == wanted {
          "{length}, and nothing across a repeat sign or a double bar makes it up to {meter.beats}"
        } else {
          "{length} where there should be {wanted}"
        }

        found.push(part.misfit(at, at, reason))
      } else if agreed is some(theirs) and beats != theirs.beats {
        found.push(part.misfit(at, at, "{length} where the {theirs.voice.name} has {theirs.beats}"))
      }
    }
  }

  found
}

// What's worked out once about a voice's bars. `first_times` has the position at which each written
// bar is first sung.
data Survey { fits: List<Bool>, compared: Int, first_times: List<Int> }

fn Survey.new(part: Part, parts: [Part], meter: Meter) -> Survey {
  Survey {
    fits: fitting_bars(part.bars, meter),
    compared: compared_count(part, parts, meter),
    first_times: List
      .filled_by(part.bars.size, at => at)
      .filter(at => not part.bars[at].visit.is_again),
  }
}

data BarLength { voice: Voice, beats: Int }

// Some bars have a choice of lengths. Of the voices that fit the meter at this written bar, most
// are taken as right, or the highest in a tie. A voice that's singing another bar at this position
// counts if `looks_elsewhere`, and is taken at the first time that it sings this one.
fn agreed_length(
  parts: [Part],
  surveys: [Survey],
  at: Int,
  written: Size,
  looks_elsewhere: Bool,
) -> BarLength? {
  claim result is not none or every row, part in parts {
    length_at(part, at, written) is none or not has_say(surveys.get(row), at)
  }

  claim if result is some(agreed) {
    any part in parts {
      length_at(part, at, written) is none or length_at(part, at, written) == agreed.beats
    }
  }

  var lengths = List<BarLength>()
  for row, part in parts {
    invariant every length in lengths {
      any other in parts {
        length_at(other, at, written) is none or length_at(other, at, written) == length.beats
      }
    }

    survey = surveys[row]
    is_here = part.bars.get(at)?.visit.index == written
    if not is_here and not looks_elsewhere { continue }
    position = if is_here { at } else { survey.first_times.get(written) else continue }
    if survey.fits[position] and position < survey.compared {
      lengths.push(BarLength { voice: part.voice, beats: part.bars[position].bar.beats() })
    }
  }

  lengths.min_by(length => lengths.count(other => other.beats != length.beats))
}

// Finds where each voice leaves the order of bars that most of the voices follow.
fn wrong_turns(parts: [Part], meter: Meter) -> List<Misfit> {
  claim if every part in parts { keeps_meter(part, meter) } {
    result.is_empty() == all_in_order(parts)
  }

  lead = parts.min_by(part => parts.count(other => other.visits() != part.visits())) else return []
  guides = parts.filter_map(part => {
    if part.visits() != lead.visits() { return none }
    Guide { voice: part.voice, compared: compared_count(part, parts, meter) }
  })

  parts.filter_map(part => wrong_turn(part, compared_count(part, parts, meter), lead, guides))
}

// A voice that follows the lead's order, and how many of its bars are compared.
data Guide { voice: Voice, compared: Int }

// Repeats differ only at a bar that's compared, both in this voice and in one of the guides.
fn wrong_turn(part: Part, compared: Int, lead: Part, guides: [Guide]) -> Misfit? {
  claim if compared == part.bars.size and any guide in guides { guide.compared == lead.bars.size } {
    (result is none) == same_order(part, lead)
  }

  others = "the {lead.voice.name}"
  for at, sung in part.bars {
    theirs = lead.bars.get(at) else return part.misfit(at, at, "goes on after {others} has ended")
    if sung.visit == theirs.visit or at >= compared { continue }
    guide = guides.first_where(each => at < each.compared) else continue
    place = theirs.visit.label()
    return part.misfit(at, at, "the repeats differ, as the {guide.voice.name} is at bar {place}")
  }

  if part.bars.size == lead.bars.size { return none }
  last = part.bars.size - 1
  remaining = (lead.bars.size - part.bars.size).with_noun("bar", "bars")
  part.misfit(last, last, "ends {remaining} before {others}")
}

spec fn names_bad_bars(found: [Misfit], parts: [Part], meter: Meter) -> Bool {
  every part in parts {
    every at in 0..part.bars.size {
      fits_meter(part.bars, meter, at) or any misfit in found { names(misfit, part, at) }
    }
  }
}

spec fn begins_with_hold(part: Part) -> Bool {
  part.bars.first() is some(sung) and sung.bar.marks.first() is some(mark) and mark.sound is :hold
}

spec fn same_order(part: Part, other: Part) -> Bool {
  part.bars.size == other.bars.size
    and every at, sung in part.bars { sung.visit == other.bars[at].visit }
}

spec fn all_in_order(parts: [Part]) -> Bool {
  every part in parts {
    every other in parts { same_order(part, other) }
  }
}

// Wherever the two are at the same written bar, they give it the same length.
spec fn same_lengths(part: Part, other: Part) -> Bool {
  every at in 0..min(part.bars.size, other.bars.size) {
    part.bars[at].visit.index != other.bars[at].visit.index
      or length_of(part.bars[at].bar) == length_of(other.bars[at].bar)
  }
}

spec fn all_lengths_fit(parts: [Part], meter: Meter) -> Bool {
  every part in parts {
    keeps_meter(part, meter) and every other in parts { same_lengths(part, other) }
  }
}

spec fn length_at(part: Part, at: Int, written: Size) -> Int? {
  sung = try part.bars.get(at)
  if sung.visit.index == written { length_of(sung.bar) } else { none }
}

spec fn has_say(survey: Survey?, at: Int) -> Bool {
  survey is some(known) and known.fits.get(at) == true and at < known.compared
}

// Whether the voice's first `count` bars have the agreed lengths.
spec fn agrees(parts: [Part], surveys: [Survey], part: Part, count: Int) -> Bool {
  every at, sung in part.bars {
    at >= count
      or agreed_length(parts, surveys, at, sung.visit.index, have_same_count(parts))?.beats
        == length_of(sung.bar)
  }
}
