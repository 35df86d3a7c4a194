// Lists what doesn't fit in a whole hymn. What all of its verses have in common is listed once.
import ./beats
import ./hymn { Hymn, Misfit }
import ./underlay { Underlay }

pub fn misfits(hymn: Hymn) -> List<Misfit> {
  by_verse = hymn.verses.map(verse => hymn.parts.flat_map(part => Underlay(part, verse).misfits))
  beats.misfits(hymn.parts, hymn.heading.meter) + merged(by_verse)
}

fn merged(by_verse: [List<Misfit>]) -> List<Misfit> {
  if by_verse.size < 2 { return by_verse.flat_map(verse => verse) }

  slips = by_verse.map(verse => slips_of(verse))
  sets = slips.map(verse => Set.of(verse))
  shared = Set.of(slips[0].filter(slip => sets.all(set => set.has(slip))))
  var listed = List<Misfit>()
  for row, verse in by_verse {
    for at, misfit in verse {
      slip = slips[row][at]
      if not shared.has(slip) { listed.push(misfit) } else if row == 0 { listed.push(slip.misfit) }
    }
  }

  listed
}

// A misfit without its verse's number. Two slips in one bar can read alike, so they're counted, and
// a verse's second is only shared if every verse has a second.
data Slip { misfit: Misfit, alike_before: Int }

fn slips_of(verse: [Misfit]) -> List<Slip> {
  var slips = List<Slip>(), counts = Map<Misfit, Int>()
  for own in verse {
    misfit = Misfit { ..own, subject: :each_verse }
    slips.push(Slip { misfit, alike_before: counts.get(misfit) else 0 })
    counts.increment(misfit)
  }

  slips
}
