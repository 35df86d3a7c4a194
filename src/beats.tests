import ./drafts { Draft, PlannedBar }
import ./helpers
import ./music { Voice }

fn in_three(notations: [Str], pickup: Int = 0) -> List<Text> {
  misfits(helpers.parts_of(notations), Meter { beats: 3, pickup }).map(misfit => misfit.message())
}

test "only the voice with the wrong bar is named" {
  expect in_three(["d:r:m | d:r:m:f", "d.r:m | d:-:-", "0:0:0 | d,r,m:d.,r:m"]) == [
    "bar 1, alto: 2 beats where there should be 3",
    "bar 2, soprano: 4 beats where there should be 3",
  ]
}

type Length = Int where 1 <= it <= 5

test "with no pickup or repeat, every bar has to be full" (first: Length, others: List<Length>) {
  lengths = [first] + others
  notation = lengths.map(length => "d" + ":r".repeat(length - 1)).join("|")
  found = misfits(helpers.parts_of([notation]), Meter { beats: 3 }).map(misfit => misfit.first)
  for at, length in lengths { expect found.has(at) == (length != 3) }
}

test "the last bar may leave out the pickup, if all the voices do" {
  expect in_three([each("s | d:-:-", "s | d:-")], pickup: 1).is_empty()
  expect in_three(["s | d"], pickup: 1) == ["bar 2, soprano: 1 beat where there should be 3"]
  expect in_three(["d:r:m"], pickup: 1) == ["bar 1, soprano: 3 beats where there should be 1"]
  expect in_three(["s | d:-:-", "s | d:-"], pickup: 1)
    == ["bar 2, alto: 2 beats where the soprano has 3"]
}

test "a repeat sign may divide a bar, but a plain bar line may not" {
  expect in_three(["s | d:r:m | d:- :| s | d:-"], pickup: 1).is_empty()
  expect in_three(["d:- |: s | d:r:m | d:- :|"]).is_empty()
  expect in_three(["|: d:r | [1 m :| [2 f | d:-:-"]).is_empty()
  expect in_three(["d:- | s | d:r:m"]).size == 2
  expect in_three(["s | d:r:m :|"], pickup: 1)
    == ["bar 1 (again), soprano: 1 beat where there should be 3"]
  expect in_three(["d:r:m | d:- :|"]).size == 2
}

test "the voice that parts from the others is named" {
  two = "d:r:m | d:r:m"
  expect in_three(["d:r:m", two, two]) == ["bar 1, soprano: ends 1 bar before the alto"]
  expect in_three([two, "{two} | {two}"]) == ["bar 3, alto: goes on after the soprano has ended"]
  expect in_three([two, two, "d:r:m :|"])
    == ["bar 1 (again), tenor: the repeats differ, as the soprano is at bar 2"]
}

test "a voice can't begin with a hold" {
  expect in_three(["0:-:d", "-:-:d"])
    == ["bar 1, alto: there's no note for - to hold (write 0 for a rest)"]
}

test "a short last bar is excused by its repeat only if it leaves out that repeat's pickup" {
  expect in_three(["d:r |: m :|"]) == ["bar 2 (again), soprano: 1 beat where there should be 3"]
  expect in_three(["s :|"], pickup: 1) == ["bar 1 (again), soprano: 1 beat where there should be 3"]
  expect in_three(["|: d:r | [1 m :|"])
    == ["bar 1 (again), soprano: 2 beats where there should be 3"]
  expect in_three(["d:r:m |: s | d:- :|"]) == ["bar 2, soprano: 1 beat where there should be 3"]
}

test "the order that most voices follow is right, or the highest voice's in a tie" {
  (straight, repeated) = ("d:r:m | d:r:m", "d:r:m :|")
  expect in_three([repeated, straight, straight, straight])
    == ["bar 1 (again), soprano: the repeats differ, as the alto is at bar 2"]
  expect in_three([straight, repeated, repeated, straight]) == [
    "bar 1 (again), alto: the repeats differ, as the soprano is at bar 2",
    "bar 1 (again), tenor: the repeats differ, as the soprano is at bar 2",
  ]
}

test "a soprano whose bar differs from the other three is the one who's named" {
  short = "s | d:-"
  expect in_three(["s | d:-:-", short, short, short], pickup: 1)
    == ["bar 2, soprano: 3 beats where the alto has 2"]
}

fn type_out(bars: [PlannedBar]) -> Text {
  bars.map(bar => "{bar.opening}d{":r".repeat(bar.beats - 1)} {bar.closing}").join("")
}

// Three voices sing the draft's bars, and the odd one has its own.
fn with_odd_voice(draft: Draft, odd: Voice, own_bars: [PlannedBar]) -> List<Misfit> {
  (right, own) = (type_out(draft.plan().0), type_out(own_bars))
  parts = helpers.parts_of(Voice.all.map(voice => if voice == odd { own[..] } else { right[..] }))
  misfits(parts, meter_of(draft))
}

fn meter_of(draft: Draft) -> Meter { Meter { beats: draft.beats, pickup: draft.pickup_beats() } }

fn asked_length(misfit: Misfit) -> Int? {
  misfit.reason.cut_text(" where ").1?.words().last()?.to_int()
}

test "a voice that differs from the other three is the only one named, with their length" (
  draft: Draft,
) {
  (planned, turns) = draft.plan()
  for odd in Voice.all {
    for at in 0..planned.size {
      // A bar gets a new length, and the next may make up for it, as if a bar line had moved.
      for beats in 1..=draft.beats + 1 {
        for makes_up in [false, true] {
          var bars = copy planned
          bars[at].beats = beats
          if makes_up and edit bars.get(at + 1) is some(next) {
            next.beats = max(next.beats + planned[at].beats - beats, 1)
          }

          found = with_odd_voice(draft, odd, bars)
          expect found.is_empty() == (bars == planned)
          for misfit in found {
            expect misfit.message().contains(", {odd.name}: ")

            // A bar is told the right length, unless it has that already.
            index = turns[misfit.first].index
            expect asked_length(misfit)
              == if bars[index] == planned[index] { none } else { planned[index].beats }
          }
        }
      }
    }
  }
}

test "a bar that's meant to be short isn't told to be a full one" {
  expect in_three(["s | d", "s | d:-"], pickup: 1)
    == ["bar 2, soprano: 1 beat where there should be 2"]
  expect in_three(["d |: s | d:- :|", "d:- |: s | d:- :|"]) == [
    "bar 1, soprano: 1 beat where there should be 2",
    "bar 2, soprano: 1 beat, and nothing across a repeat sign or a double bar makes it up to 3",
  ]
}

test "a bar that's divided by the jump past a first ending needs no [2" {
  expect in_three(["|: d:r | [1 m :| f | d:-:-"]).is_empty()
}

// Bars with these beats, after a sign. Any that would be empty are left out.
fn stretch(opening: Str, lengths: [Int], closing: Str = "") -> List<PlannedBar> {
  var bars = lengths.filter(beats => beats > 0).map(beats => PlannedBar { beats })
  bars[0].opening = opening
  bars[bars.size - 1].closing = closing
  bars
}

test "a tune that keeps time fits, on whichever beats its repeat and its endings begin" {
  beats = each(2..=4)
  (pickup, repeat_at, ending_at) = (each(0..beats), each(0..beats), each(0..beats))
  lead_in = stretch("| ", [pickup, beats, repeat_at])
  repeated = stretch("|: ", [beats - repeat_at, beats, ending_at])
  first_ending = stretch("| [1 ", [beats - ending_at, repeat_at], ":|")
  last = each(beats, beats - pickup)
  after = match each(0..3) {
    0 => stretch("| [2 ", [beats - ending_at, last])
    1 => stretch("| ", [beats - ending_at, last])
    else => stretch("|: ", [beats - ending_at, beats, ending_at], ":|")
      + stretch("| ", [beats - ending_at, last])
  }

  notation = type_out(lead_in + repeated + first_ending + after)
  expect misfits(helpers.parts_of([notation]), Meter { beats, pickup }) == []
}

test "a double bar excuses just two short bars that make a full one" (
  before: Length,
  after: Length,
) {
  bars = [PlannedBar { beats: before }, PlannedBar { beats: after, opening: "|| " }]
  parts = helpers.parts_of(["d:r:m {type_out(bars)} | d:r:m"])
  named = misfits(parts, Meter { beats: 3 }).map(misfit => misfit.first)
  expect named
    == if before + after == 3 { [] } else { [1, 2].filter(at => bars[at - 1].beats != 3) }
}

test "a bar that's cut in three is named" {
  expect in_three([each("d || r || m", "d || r | m", "d | r || m")]).size == 3
  expect in_three(["d || r |: m | d:r:m :|"]).size == 4
}

test "a double bar that divides no bar changes nothing" (lengths: List<(Length, Bool)>) {
  pickup = each(0..3)
  var plain: List<PlannedBar> = [PlannedBar { beats: 1 }], doubled = copy plain
  for (beats, is_double) in lengths {
    divides = plain[plain.size - 1].beats + beats == 3
    plain.push(PlannedBar { beats })
    doubled.push(PlannedBar {
      beats,
      opening: if is_double and not divides { "|| " } else { "| " },
    })
  }

  expect in_three(["|{type_out(doubled)}||"], pickup) == in_three([type_out(plain)], pickup)
}

test "a double bar divides a bar each time through a repeat" {
  expect in_three(["|: s | d:- || s | d:- :|"], pickup: 1).is_empty()
}

test "an extra bar line is named where it is and where its voice goes on" {
  right = "d:r:m | d:- || s |: d:r:m :|"
  expect in_three(["d:r | m | d:- || s |: d:r:m :|", right, right]) == [
    "bar 1, soprano: 2 beats where there should be 3",
    "bar 2, soprano: 1 beat where there should be 3",
    "bar 5 (again), soprano: goes on after the alto has ended",
  ]
}

test "a bar line that's lost or added anywhere gets no good bar or other voice blamed" (
  draft: Draft,
) {
  (planned, planned_turns) = draft.plan()
  for odd in Voice.all {
    for at in 0..planned.size {
      // The bar is cut after this many beats, or is joined to the next if that's none.
      for cut in 0..planned[at].beats {
        var bars = copy planned, turns = copy planned_turns
        if cut == 0 {
          drafts.join_bars(edit bars, edit turns, at)
        } else {
          drafts.cut_bar(edit bars, edit turns, at, cut)
        }

        found = with_odd_voice(draft, odd, bars)
        expect found.is_empty() == (bars == planned)
        expect found.all(misfit => misfit.voice == odd)

        // If two halves are joined, every bar fits the heading, and nothing shows where the slip
        // is.
        alone = misfits(helpers.parts_of([type_out(bars)]), meter_of(draft))
        if alone.is_empty() { continue }

        // The voice is told of its end, and otherwise of just the bars that would be wrong by
        // themselves. Only the first of those gets its length from the other voices.
        expect found.count(is_about_ending) == 1
        named = found.filter(misfit => not is_about_ending(misfit))
        expect named.map(misfit => misfit.place) == alone.map(misfit => misfit.place)
        expect named[1..].map(misfit => misfit.reason) == alone[1..].map(misfit => misfit.reason)
      }
    }
  }
}

fn is_about_ending(misfit: Misfit) -> Bool {
  misfit.reason.starts_with("ends ") or misfit.reason.starts_with("goes on ")
}

test "with as many written bars as the others, a voice is still compared after a bad bar" {
  right = "s | d:r:m | d:-"
  expect in_three(["s | d:r:m:f | d:-:-", right, right], pickup: 1) == [
    "bar 2, soprano: 4 beats where there should be 3",
    "bar 3, soprano: 3 beats where the alto has 2",
  ]
}

test "a voice whose bars all fit is compared with those that are still in step" {
  right = "d:r:m | d:r:m |: d:r:m :|"
  expect in_three(["d | d:r:m |: d:r:m :|", right, "d:r:m |: d:r:m :|", right]) == [
    "bar 1, soprano: 1 beat where there should be 3",
    "bar 2 (again), tenor: the repeats differ, as the alto is at bar 3",
  ]
}

test "the bars after a missing bar line have no say in another voice's lengths" {
  expect in_three(["d:r:m:d:r:m | d || r:m | d:r:m", "d:r:m | d:r:m | d:r || m | d:r:m"]) == [
    "bar 1, soprano: 6 beats where there should be 3",
    "bar 5, alto: goes on after the soprano has ended",
  ]
}

// The bars with a :| added or lost at one place, and with all of their signs lost.
fn with_wrong_signs(planned: [PlannedBar], at: Int) -> List<List<PlannedBar>> {
  var toggled = copy planned
  toggled[at].closing = if planned[at].closing == "" { ":|" } else { "" }
  [toggled, planned.map(bar => PlannedBar { beats: bar.beats })]
}

test "whatever a voice's repeat signs, just its wrong bar is told to change, to the others' length" (
  draft: Draft,
  odd: Voice,
  wrong: u8,
) {
  (planned, _) = draft.plan()
  long = Int(wrong) % planned.size
  for at in 0..planned.size {
    for signed in with_wrong_signs(planned, at) {
      for extra in 0..=1 {
        var bars = copy signed
        bars[long].beats += extra

        // Signs that don't pair up are refused.
        own = helpers.parts_of([type_out(bars)]) catch _ { continue }
        found = with_odd_voice(draft, odd, bars)
        expect found.all(misfit => misfit.voice == odd)
        for position, sung in own[0].bars {
          index = sung.visit.index
          asked = found.filter(misfit => misfit.first == position).filter_map(asked_length)
          expect asked == if index == long and extra > 0 { [planned[index].beats] } else { [] }
        }
      }
    }
  }
}

test "voices whose repeats are wrong don't outvote those that are elsewhere" {
  right = "s | d:- :| s | d:-"
  expect in_three(["s | d:- || s | d:-:-", "s | d:- || s | d:-", right, right], pickup: 1)
      .filter(message => message.contains(" where "))
    == ["bar 4, soprano: 3 beats where the alto has 2"]
}

test "a bar that fits isn't set against one that only shares its number" {
  right = "s | d:r:m | d:- :| s | d:r:m | d:-"
  expect in_three(["s | d:r:m | d:- : s | d:r:m | d:-", right, right], pickup: 1) == [
    "bar 3, soprano: 3 beats where the alto has 2",
    "bar 4, soprano: the repeats differ, as the alto is at bar 1 (again)",
  ]
}

test "a bar that doesn't fit is told its length, though a later bar line is missing" {
  right = "s | d:- :| s | d:r:m | d:-"
  expect in_three(["s | d:r:m | s:s | d:r:m : d:-", right, right], pickup: 1)
    .has("bar 3, soprano: 2 beats where there should be 1")
}
