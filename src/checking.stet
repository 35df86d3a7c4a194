// Lists what doesn't fit in a whole hymn. What all of its verses have in common is listed once.
import ./beats
import ./hymn { Hymn, Misfit }
import ./underlay { Underlay }

pub fn misfits(hymn: Hymn) -> List<Misfit> {
  claim every misfit in beats.misfits(hymn.parts, hymn.heading.meter) { result.has(misfit) }
  claim every verse in hymn.verses {
    every part in hymn.parts {
      every misfit in Underlay(part, verse).misfits { covers(result, misfit) }
    }
  }

  by_verse = hymn.verses.map(verse => hymn.parts.flat_map(part => Underlay(part, verse).misfits))
  beats.misfits(hymn.parts, hymn.heading.meter) + merged(by_verse)
}

fn merged(by_verse: [List<Misfit>]) -> List<Misfit> {
  // Nothing of any verse's is missing.
  claim every verse in by_verse {
    every misfit in verse { covers(result, misfit) }
  }

  // Nothing is made up, and `each verse` is only said of what each of two or more verses has.
  claim every misfit in result { is_founded(misfit, by_verse) }

  if by_verse.size < 2 { return by_verse.flat_map(verse => verse) }

  slips = by_verse.map(verse => slips_of(verse))
  sets = slips.map(verse => Set.of(verse))
  shared = Set.of(slips[0].filter(slip => sets.all(set => set.has(slip))))
  prove every slip in slips[0] {
    if shared.has(slip) { is_founded(slip.misfit, by_verse) }
  } by {
    prove every row, verse in by_verse {
      any own in verse { is_for_each_verse(slip.misfit, own) }
    } by {
      prove sets[row].has(slip)
      prove slips[row].has(slip)
    }
  }

  var listed = List<Misfit>()
  for row, verse in by_verse {
    invariant row == 0 or every slip in slips[0] { not shared.has(slip) or listed.has(slip.misfit) }

    for at, misfit in verse {
      invariant every earlier in by_verse[..row] {
        every own in earlier { covers(listed, own) }
      }

      invariant every own in verse[..at] { covers(listed, own) }
      invariant every past, slip in slips[0] {
        (row == 0 and past >= at) or not shared.has(slip) or listed.has(slip.misfit)
      }

      invariant every each in listed { is_founded(each, by_verse) }

      slip = slips[row][at]
      if not shared.has(slip) { listed.push(misfit) } else if row == 0 { listed.push(slip.misfit) }
    }
  }

  listed
}

// A misfit without its verse's number. Two slips in one bar can read alike, so they're counted, and
// a verse's second is only shared if every verse has a second.
data Slip { misfit: Misfit, alike_before: Int }

fn slips_of(verse: [Misfit]) -> List<Slip> {
  claim result.size == verse.size
  claim every at, slip in result { is_for_each_verse(slip.misfit, verse[at]) }

  var slips = List<Slip>(), counts = Map<Misfit, Int>()
  for own in verse {
    misfit = Misfit { ..own, subject: :each_verse }
    slips.push(Slip { misfit, alike_before: counts.get(misfit) else 0 })
    counts.increment(misfit)
  }

  slips
}

// Whether the misfit is listed, as it stands or as each verse's.
pub spec fn covers(listed: [Misfit], misfit: Misfit) -> Bool {
  any other in listed { other == misfit or is_for_each_verse(other, misfit) }
}

spec fn is_for_each_verse(general: Misfit, own: Misfit) -> Bool {
  general == Misfit { ..own, subject: :each_verse }
}

spec fn is_founded(misfit: Misfit, by_verse: [List<Misfit>]) -> Bool {
  by_verse.any(verse => verse.has(misfit))
    or (by_verse.size >= 2 and every verse in by_verse {
      any own in verse { is_for_each_verse(misfit, own) }
    })
}
