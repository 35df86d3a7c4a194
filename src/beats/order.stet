// Compares the order in which the voices sing their bars, which shows a slip in the repeat signs
// and a voice that ends early or late.
import ../hymn { Misfit, Part }
import ./meter { keeps_meter }
import ./survey { Survey }

// Finds where each voice leaves the order of bars that most of the voices follow.
pub fn wrong_turns(surveys: [Survey]) -> List<Misfit> {
  claim if every survey in surveys { keeps_meter(survey.part, survey.meter) } {
    result.is_empty() == all_in_order(surveys)
  }

  lead = surveys.min_by(survey => {
    surveys.count(other => other.part.visits() != survey.part.visits())
  }) else return []

  guides = surveys.filter(survey => survey.part.visits() == lead.part.visits())
  surveys.filter_map(survey => wrong_turn(survey, lead.part, guides))
}

// The guides are the voices that follow the lead's order. Repeats differ only at a bar that's
// compared, both in this voice and in one of those.
fn wrong_turn(survey: Survey, lead: Part, guides: [Survey]) -> Misfit? {
  claim if survey.compared == survey.part.bars.size
      and any guide in guides { guide.compared == lead.bars.size } {
    (result is none) == same_order(survey.part, lead)
  }

  part = survey.part
  others = "the {lead.voice.name}"
  for at, sung in part.bars {
    theirs = lead.bars.get(at) else return part.misfit(at, at, "goes on after {others} has ended")
    if sung.visit == theirs.visit or not survey.is_compared(at) { continue }
    guide = guides.first_where(each => each.is_compared(at)) else continue
    place = theirs.visit.label()
    reason = "the repeats differ, as the {guide.part.voice.name} is at bar {place}"
    return part.misfit(at, at, reason)
  }

  if part.bars.size == lead.bars.size { return none }
  last = part.bars.size - 1
  remaining = (lead.bars.size - part.bars.size).with_noun("bar", "bars")
  part.misfit(last, last, "ends {remaining} before {others}")
}

pub spec fn same_order(part: Part, other: Part) -> Bool {
  part.bars.size == other.bars.size
    and every at, sung in part.bars { sung.visit == other.bars[at].visit }
}

pub spec fn all_in_order(surveys: [Survey]) -> Bool {
  every survey in surveys {
    every other in surveys { same_order(survey.part, other.part) }
  }
}
