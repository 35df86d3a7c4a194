// Draws one verse's rehearsal sheet: a row of notes for each voice, with its words beneath.
import ./beats
import ./hymn { Hymn, Misfit }
import ./layout { Row, Wording }
import ./underlay { Underlay }
import ./words { Verse }

// Room for a voice's letter and a space.
const margin = 2

pub data Sheet { text: Text, misfits: List<Misfit> }

pub fn Sheet.new(hymn: Hymn, verse: Verse, page_width: Int, wording: Wording = :as_typed) -> Sheet {
  // The sheet has every misfit of the beats and of each voice's words.
  claim result.misfits
    == beats.misfits(hymn.parts, hymn.heading.meter)
      + hymn.parts.map(part => Underlay(part, verse)).flat_map(underlay => underlay.misfits)

  underlays = hymn.parts.map(part => Underlay(part, verse))
  word_misfits = underlays.flat_map(underlay => underlay.misfits)
  misfits = beats.misfits(hymn.parts, hymn.heading.meter) + word_misfits
  printed = layout.systems(hymn, [underlays], misfits, page_width - margin, wording).map(system => {
    system.text(system.staves.map(stave => stave.words.map(text => Row { text })), margin)
  })

  Sheet { text: layout.page(hymn.heading, "Verse {verse.number}", printed, misfits), misfits }
}
