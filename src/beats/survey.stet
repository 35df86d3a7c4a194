// Works out once, for each voice, what's needed to compare it with the others.
import ../hymn { Part }
import ../words { Meter }
import ./meter { fits_meter, fitting_bars, keeps_meter }

pub type Survey {
  pub readonly part: read Part,
  pub readonly meter: Meter,

  // Whether each bar, as it's sung, fits the meter.
  pub readonly fits: List<Bool>,

  // How many of those bars are compared with the other voices'.
  pub readonly compared: Int,

  // The position at which each written bar is first sung.
  pub readonly first_times: List<Int>,
}
  claim @fits.size == @part.bars.size
  claim every at, fits in @fits { fits == fits_meter(@part.bars, @meter, at) }
  claim 0 <= @compared <= @part.bars.size
  claim if keeps_meter(@part, @meter) { @compared == @part.bars.size }
  claim every written, at in @first_times { @part.bars.get(at)?.visit.index == written }

pub fn survey_all(parts: [Part], meter: Meter) -> List<Survey> {
  claim result.size == parts.size
  claim every row, survey in result { survey.part == parts[row] and survey.meter == meter }

  var surveys = List<Survey>()
  for part in parts { surveys.push(Survey(part, meter)) }

  // If the numbers don't match, a bar that doesn't fit may have lost or gained a bar line. The bars
  // after it would then be set against the wrong ones.
  if not numbers_match(surveys) {
    for edit survey in surveys {
      if survey.fits.find(false) is some(first_bad) { survey.compared = first_bad + 1 }
    }
  }

  surveys
}

fn Survey.new(part: Part, meter: Meter) -> Survey {
  // Bars are first sung in their written order, so a new one is always the next of those.
  var first_times = List<Int>()
  for at, sung in part.bars {
    if sung.visit.index == first_times.size { first_times.push(at) }
  }

  fits = fitting_bars(part.bars, meter)
  Survey { part, meter, fits, compared: part.bars.size, first_times }
}

pub fn Survey.is_compared(self, at: Int) -> Bool { at < @compared }

// Whether the voices all have the same number of written bars. If not, one has lost or gained a
// bar, and numbers the later ones differently.
pub fn numbers_match(surveys: [Survey]) -> Bool {
  surveys.all(survey => survey.first_times.size == surveys[0].first_times.size)
}
