import ./beats { slowing }
import ./frames { FrameRate }
import ./grid { Grid }
import ./timing_model { Sketch }

fn refusal(bar: Int, beat: Int, cue: Cue = Cue { ..slowing(), last_beat: 11 }) -> Text {
  _ = added(cue, TempoChange { beat: count_of(cue, bar, beat), tempo: 100 }) catch e {
    return e.reason
  }

  "accepted"
}

test "a change is refused, with the reason, on a beat that can't have it" {
  expect refusal(1, 1).contains("first beat") and refusal(1, 2) == "accepted"
  expect refusal(3, 1) == "There's already a change at bar 3, beat 1."
  expect refusal(2, 5) == "A bar has 4 beats, so there's no beat 5."
  expect refusal(2, 0).contains("no beat 0") and refusal(0, 4) == "Bars are counted from 1."
  expect refusal(3, 4) == "A change has to come before the end, at bar 3, beat 4."
  expect refusal(3, 3) == "accepted"
  expect refusal(each(2_500_002, Int.max_value()), 4, Cue {}).contains("later than any scene")
}

test "there can be thirty changes, which are kept in order, and no more" {
  var cue = Cue {}
  for i in 1..=30 {
    cue = added(cue, TempoChange { beat: i * 7 % 31, tempo: 100 })
  }

  expect cue.section_starts() == List.filled_by(31, i => i)
  expect refusal(20, 1, cue).contains("over 30")
}

test "the end has to be later than every change" {
  expect ended(slowing(), 8) fails e and e.reason.ends_with("last change, at bar 3, beat 1.")
  expect ended(slowing(), 9).last_beat == 9 and ended(Cue {}, 0).last_beat == 0
}

test "adding, altering or removing a change moves the beat after its own, and none before that" (
  rate: FrameRate,
  sketch: Sketch,
  pick: u8,
  tempo: Tempo,
) {
  cue = Cue { ..sketch.cue(), last_beat: none }
  beat = 1 + pick % 60
  without = removed(cue, beat)
  if without.changes.size == max_changes { return }
  with_one = added(without, TempoChange { beat, tempo: 20 })
  for edited in [without, with_one, altered(with_one, beat, tempo)] {
    (was, now) = (Grid(rate, cue), Grid(rate, edited))
    for earlier in 0..=beat {
      expect (now.frame_of(earlier) - was.frame_of(earlier)).abs() < 1.0e-6
    }

    expect ((now.frame_of(beat + 1) - was.frame_of(beat + 1)).abs() < 1.0e-6)
      == (edited.tempo_after(beat) == cue.tempo_after(beat))
  }
}
