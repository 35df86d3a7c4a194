// The proof that a voice whose bars all fit the meter stays on the beat.
part of meter

// The exceptions never put a voice off the beat. If all its bars fit, each bar line comes a whole
// number of full bars after the pickup, unless it has a sign and the bars beside it make a full
// one.
pub proof fn downbeats_stay(bars: [SungBar], meter: Meter, at: Int) {
  require 0 < at < bars.size
  require every position in 0..bars.size { fits_meter(bars, meter, position) }
  claim if not has_sign_between(bars[at - 1], bars[at])
      or length_of(bars[at - 1].bar) + length_of(bars[at].bar) != meter.beats {
    (bars[..at].sum(sung => length_of(sung.bar)) - meter.pickup) % meter.beats == 0
  }

  whole_bars_before(bars, meter, at)
}

proof fn whole_bars_before(bars: [SungBar], meter: Meter, at: Int) {
  require 0 < at < bars.size
  require every position in 0..bars.size { fits_meter(bars, meter, position) }
  claim bars[..at].sum(sung => length_of(sung.bar))
      + (if is_first_half(bars, meter, at - 1) { length_of(bars[at].bar) } else { 0 })
    == meter.pickup + meter.beats * downbeats_before(bars, meter, at)

  if at > 1 { whole_bars_before(bars, meter, at - 1) }
}

spec fn downbeats_before(bars: [SungBar], meter: Meter, at: Int) -> Int {
  if at <= 1 {
    return if meter.pickup > 0 { 0 } else { 1 }
  }

  downbeats_before(bars, meter, at - 1) + if is_first_half(bars, meter, at - 2) { 0 } else { 1 }
}
