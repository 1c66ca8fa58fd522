import ./beats { Hundredths, slowing }
import ./plan { labels, lost_hits, Plan, stairs }
import ./timing_model { count_out, quotient, Sketch }

fn caught(plan: Plan, label: Str, picked: Int? = none) -> Cue {
  frame = plan.frame_of(plan.mark(label) else panic("no such moment")) else panic("it's cut")
  bend(plan.rate, plan.cue else panic("no music"), plan.targets(), frame, picked: picked).cue
}

fn changes(pairs: [(Int, Tempo)]) -> List<TempoChange> {
  pairs.map(((beat, tempo)) => TempoChange { beat, tempo })
}

test "a bend begins at the hit before it, and the old tempo comes back at the moment's beat" {
  cue = caught(stairs(), "Slam")
  expect cue == Cue { changes: changes([(4, 123.87), (12, 120)]) }
  expect labels(lost_hits(stairs(cue), stairs())) == ["Slam", "Bulb"]
  expect lost_hits(stairs(), stairs(cue)).is_empty()
}

test "a gentler bend from the first beat alters the first tempo" {
  cue = caught(stairs(), "Slam", picked: 0)
  expect cue == Cue { tempo: 122.55, changes: changes([(12, 120)]) }
  expect beats.landing(:fps_24, cue, 48) == beats.Landing { beat: 4, offset: 1, is_hit: true }
}

test "a bend from a change alters that change, and can't be made to begin before it" {
  trimmed = stairs(slowing(), hall_trim: 5)
  expect caught(trimmed, "Bulb").changes == changes([(8, 100.8), (15, 96)])
  expect caught(trimmed, "Slam").changes == changes([(8, 108), (11, 96)])
  expect caught(trimmed, "Slam", picked: each(7, 11)) fails e
    and e.reason.ends_with("from bar 3, beat 1 to bar 3, beat 3.")
}

test "no change is added at the last beat, or at one that has a change" {
  expect caught(stairs(Cue { last_beat: 8 }), "Slam").changes == changes([(4, 61.94)])
  expect caught(stairs(Cue { changes: changes([(12, 90)]) }), "Slam").changes
    == changes([(4, 123.87), (12, 90)])
}

test "a catch is refused, with the reason" {
  expect caught(stairs(Cue { start: 60 }), "Key") fails e and e.reason.contains("is the first")
  expect caught(stairs(Cue { last_beat: 5 }), "Slam") fails e and e.reason.contains("below 20")
  expect bend(:fps_24, Cue { tempo: 300, tolerance: 0 }, [], 47) fails e
    and e.reason.contains("above 300")
  expect caught(stairs(Cue { tolerance: 0 }), "Slam") fails e
    and e.reason.contains("still miss at 123.87")
  expect caught(stairs(), "Key") fails e and e.reason == "It's already a hit."
}

test "a catch may make the thirtieth change, but not the next" {
  later = List.filled_by(29, i => TempoChange { beat: 100 + i, tempo: 120 })
  expect caught(stairs(Cue { changes: later[1..] }), "Slam").changes.size == 30
  expect caught(stairs(Cue { changes: later }), "Slam") fails e and e.reason.contains("over 30")
  expect caught(stairs(Cue { changes: later }), "Slam", picked: 0).changes.size == 30
}

// 21 beats in 256 frames are 118.125 a minute, one in 72 is 20, and five in 24 are 300.
test "the tempo's halves round up, and it may be 20 or 300" {
  expect bend(:fps_24, Cue {}, [], 256).tempo == 118.13
  expect bend(:fps_24, Cue { last_beat: 1 }, [], 72).tempo == 20
  expect bend(:fps_24, Cue { tempo: 290, tolerance: 0 }, [], 24).tempo == 300
}

// A catch as NOTES.md has it, over beats that are counted out. It's none if the catch is refused.
fn plain_catch(rate: FrameRate, cue: Cue, frames: [Int], frame: Int, back: Int?) -> Cue? {
  counted = count_out(rate, cue)
  miss = counted.landing(frame, cue.tolerance)
  if miss.is_hit or miss.beat == 0 { return none }
  hits = frames.map(other => counted.landing(other, cue.tolerance)).filter(it => it.is_hit)
  section = try cue.section_starts().filter(beat => beat < miss.beat).max()
  usual = try (hits.map(it => it.beat).filter(beat => beat < miss.beat) + [section]).max()
  from = back.map(count => miss.beat - count) else usual
  if from < section { return none }

  minute = counted.unit.mul_int((miss.beat - from) * 6000 * rate.frames)
  span = counted.unit.mul_int(frame).sub(counted.times[from]).mul_int(rate.seconds)
  tempo = try Tempo.of(Hundredths.units(try quotient(minute, span).to_int()))
  var tempos = Map.of(cue.changes, change => (Int(change.beat), change.tempo))
  tempos[0] = cue.tempo
  if cue.last_beat != miss.beat and not tempos.has(miss.beat) {
    tempos[miss.beat] = tempos[section]
  }

  tempos[from] = tempo
  if tempos.size > 31 { return none }

  later = tempos.keys().sorted()[1..].map(beat => TempoChange { beat, tempo: tempos[beat] })
  bent = Cue { ..cue, tempo: tempos[0], changes: later }
  if count_out(rate, bent).landing(frame, cue.tolerance).is_hit { bent } else { none }
}

type Back = Int where 1 <= it <= 6

test "a catch agrees with a plain model, and the later beats all shift together" (
  rate: FrameRate,
  sketch: Sketch,
  spots: List<u16>,
  back: Back?,
) {
  cue = sketch.cue()
  counted = count_out(rate, cue)
  length = counted.frame_near(counted.times.size - 1) - cue.start
  frames =
    spots.map(spot => cue.start + spot % (length + if cue.last_beat is none { 0 } else { 30 }))
  for frame in frames[..min(frames.size, 4)] {
    picked = back.map(count => beats.landing(rate, cue, frame).beat - count)
    targets = frames.map(other => Target { frame: other, is_must_hit: false })
    expected = plain_catch(rate, cue, frames, frame, back)
    found = bend(rate, cue, targets, frame, picked: picked) catch _ {
      expect expected is none
      continue
    }

    expect found.cue == expected
    for beat in found.to..(cue.last_beat else found.to + 9) {
      expect found.cue.tempo_after(beat) == cue.tempo_after(beat)
    }
  }
}
