test "at 120 and 24 frames a second, a beat is 12 frames and the tolerance includes its edge" {
  cue = Cue { start: 10, tempo: 120, tolerance: 2 }
  expect landing(:fps_24, cue, 34) == Landing { beat: 2, offset: 0, is_hit: true }
  expect landing(:fps_24, cue, 36) == Landing { beat: 2, offset: 2, is_hit: true }
  expect landing(:fps_24, cue, 32) == Landing { beat: 2, offset: -2, is_hit: true }
  expect landing(:fps_24, cue, 37) == Landing { beat: 2, offset: 3, is_hit: false }
  expect landing(:fps_24, cue, 40) == Landing { beat: 3, offset: -6, is_hit: false }
}

test "there are no beats before the music starts" {
  cue = Cue { start: 48, tempo: 120, tolerance: 2 }
  expect landing(:fps_24, cue, 46) == Landing { beat: 0, offset: -2, is_hit: true }
  expect landing(:fps_24, cue, 36) == Landing { beat: 0, offset: -12, is_hit: false }
}

test "23.976 drifts from 24 by three frames in two minutes and five seconds" {
  expect landing(:fps_24, Cue {}, 3000) == Landing { beat: 250, offset: 0, is_hit: true }
  expect landing(:fps_23_976, Cue {}, 3000) == Landing { beat: 250, offset: 3, is_hit: false }
}

test "a miss by a hair doesn't show as the tolerance" {
  // One beat at 120.01 is 11.999 frames.
  expect landing(:fps_24, Cue { tempo: 120.01 }, 14)
    == Landing { beat: 1, offset: 2.01, is_hit: false }
}

test "the offset agrees with counting beats in seconds" (
  rate: FrameRate,
  tempo: Tempo,
  start: i8,
  frame: u16,
) {
  fps = F64(rate.frames) / F64(rate.seconds)
  seconds_per_beat = 60.0 / (F64(tempo.units) / 100.0)
  var nearest = 1.0e9
  for beat in 0..15_000 {
    nearest = min(nearest, (F64(frame) - F64(start) - F64(beat) * seconds_per_beat * fps).abs())
  }

  found = landing(rate, Cue { start, tempo }, frame)
  expect (F64(found.offset.units.abs()) / 100.0 - nearest).abs() < 0.0101
}

expect Cue { beats_per_bar: 3 }.bar_and_beat(0) == (1, 1)
expect Cue { beats_per_bar: 3 }.bar_and_beat(5) == (2, 3)
expect (tempo_text(120), tempo_text(96.5), tempo_text(96.05)) == ("120", "96.5", "96.05")
