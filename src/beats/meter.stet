// Says which of one voice's bars fit the heading's meter, whatever the other voices sing.
part downbeats

import ../hymn { Part, SungBar }
import ../music { length_of }
import ../words { Meter }

pub fn usual_beats(meter: Meter, position: Int) -> Int {
  if position == 0 and meter.pickup > 0 { meter.pickup } else { meter.beats }
}

// A repeat sign or a double bar in the middle of a bar leaves two short bars, which are sung as
// one. The jump past a first ending crosses its signs, whether or not it lands on a [2.
fn are_one_bar(before: SungBar, after: SungBar, meter: Meter) -> Bool {
  has_sign = before.bar.signs.ends_repeat
    or after.bar.signs.starts_repeat
    or after.bar.signs.ending is not none
    or after.visit.index > before.visit.index + 1
    or after.bar.follows_double_bar
  has_sign and before.bar.beats() + after.bar.beats() == meter.beats
}

// Says of each bar whether its length fits the meter.
pub fn fitting_bars(bars: [SungBar], meter: Meter) -> List<Bool> {
  claim result.size == bars.size

  claim every at, fits in result { fits == fits_meter(bars, meter, at) }

  // No exception excuses a bar that's too long.
  claim every at, sung in bars {
    if result[at] { sung.bar.beats() <= meter.beats }
  }

  // Nor a short one, unless it's the pickup or something makes it up to exactly a full bar.
  claim every at, sung in bars {
    if result[at] and length_of(sung.bar) < meter.beats {
      (at == 0 and length_of(sung.bar) == meter.pickup) or is_made_up(bars, meter, at)
    }
  }

  var fits = List<Bool>()
  while fits.size < bars.size {
    invariant not is_first_half(bars, meter, fits.size - 1)

    at = fits.size
    sung = bars[at]
    usual = usual_beats(meter, at)
    if usual < meter.beats or sung.bar.beats() >= usual {
      fits.push(sung.bar.beats() == usual)
    } else if at == bars.size - 1 {
      // The last bar may leave out the pickup, whether it's the hymn's or its own repeat's.
      first_time = bars[..at].find_where(earlier => earlier.visit.index == sung.visit.index)
      led_back = sung.bar.signs.ends_repeat
        and first_time is some(position)
        and fits[position]
        and are_one_bar(sung, bars[position + 1], meter)
      fits.push(led_back or sung.bar.beats() == meter.beats - meter.pickup)
    } else if are_one_bar(sung, bars[at + 1], meter) {
      fits.extend([true, true])
    } else {
      fits.push(false)
    }
  }

  fits
}

pub spec fn keeps_meter(part: Part, meter: Meter) -> Bool {
  every at in 0..part.bars.size { fits_meter(part.bars, meter, at) }
}

// Every bar has the meter's beats, but for the pickup, the halves of a divided bar and a last bar
// that leaves out a pickup.
pub spec fn fits_meter(bars: [SungBar], meter: Meter, at: Int) -> Bool {
  is_whole(bars, meter, at)
    or (at == bars.size - 1
      and not (at == 0 and meter.pickup > 0)
      and leaves_out_pickup(bars, meter, at))
}

spec fn is_whole(bars: [SungBar], meter: Meter, at: Int) -> Bool {
  sung = bars.get(at) else return false
  if at == 0 and meter.pickup > 0 { return length_of(sung.bar) == meter.pickup }
  length_of(sung.bar) == meter.beats
    or is_first_half(bars, meter, at)
    or is_first_half(bars, meter, at - 1)
}

spec fn leaves_out_pickup(bars: [SungBar], meter: Meter, at: Int) -> Bool {
  sung = bars.get(at) else return false
  if length_of(sung.bar) == meter.beats - meter.pickup { return true }

  // The first time through, a bar that closes a repeat is followed by that repeat's pickup.
  first_time =
    bars[..at].find_where(earlier => earlier.visit.index == sung.visit.index) else return false
  sung.bar.signs.ends_repeat
    and length_of(sung.bar) + length_of(bars[first_time + 1].bar) == meter.beats
    and is_whole(bars, meter, first_time)
}

// The pickup is never half of a divided bar, and no bar is half of two.
spec fn is_first_half(bars: [SungBar], meter: Meter, at: Int) -> Bool {
  if not (0 <= at < bars.size - 1) or (at == 0 and meter.pickup > 0) { return false }
  length_of(bars[at].bar) < meter.beats
    and length_of(bars[at].bar) + length_of(bars[at + 1].bar) == meter.beats
    and has_sign_between(bars[at], bars[at + 1])
    and not is_first_half(bars, meter, at - 1)
}

// A voice skips bars only to pass a first ending, and so its signs.
spec fn has_sign_between(before: SungBar, after: SungBar) -> Bool {
  before.bar.signs.ends_repeat
    or after.bar.signs.starts_repeat
    or after.bar.signs.ending is not none
    or after.visit.index > before.visit.index + 1
    or after.bar.follows_double_bar
}

// The beats that this bar lacks are in the bar before or after it. The last bar's may instead be in
// the pickup, or in an earlier bar if it closes a repeat.
spec fn is_made_up(bars: [SungBar], meter: Meter, at: Int) -> Bool {
  sung = bars.get(at) else return false
  lacks = meter.beats - length_of(sung.bar)
  if bars.get(at - 1) is some(before) and length_of(before.bar) == lacks { return true }
  if bars.get(at + 1) is some(after) { return length_of(after.bar) == lacks }
  meter.pickup == lacks
    or (sung.bar.signs.ends_repeat and any earlier in bars { length_of(earlier.bar) == lacks })
}
