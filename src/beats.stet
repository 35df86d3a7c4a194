// Finds the bars whose beats don't fit the meter, or don't fit the other voices.
import ./beats/lengths { names_bad_bars, same_lengths, wrong_lengths }
import ./beats/meter { keeps_meter }
import ./beats/order { same_order, wrong_turns }
import ./beats/survey { survey_all }
import ./hymn { Misfit, Part }
import ./words { Meter }

pub fn misfits(parts: [Part], meter: Meter) -> List<Misfit> {
  claim every part in parts { names_bad_bars(result, part, meter) }

  // Nothing is named exactly when every bar fits, and the voices stay together from start to end.
  claim result.is_empty() == every part in parts {
    not begins_with_hold(part)
      and keeps_meter(part, meter)
      and every other in parts { same_order(part, other) and same_lengths(part, other) }
  }

  surveys = survey_all(parts, meter)
  found = parts.filter_map(opening_hold) + wrong_lengths(surveys) + wrong_turns(surveys)
  found.sorted_by(misfit => misfit.first)
}

fn opening_hold(part: Part) -> Misfit? {
  claim (result is not none) == begins_with_hold(part)

  if part.bars[0].bar.marks[0].sound is not :hold { return none }
  part.misfit(0, 0, "there's no note for - to hold (write 0 for a rest)")
}

spec fn begins_with_hold(part: Part) -> Bool {
  part.bars.first() is some(sung) and sung.bar.marks.first() is some(mark) and mark.sound is :hold
}
