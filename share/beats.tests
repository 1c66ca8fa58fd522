test "at 120 and 24 frames a second, a beat is 12 frames and the tolerance includes its edge" {
  cue = Cue { start: 10, tempo: 120, tolerance: 2 }
  expect landing(:fps_24, cue, 34) == Landing { beat: 2, offset: 0, is_hit: true }
  expect landing(:fps_24, cue, 36) == Landing { beat: 2, offset: 2, is_hit: true }
  expect landing(:fps_24, cue, 32) == Landing { beat: 2, offset: -2, is_hit: true }
  expect landing(:fps_24, cue, 37) == Landing { beat: 2, offset: 3, is_hit: false }
  expect landing(:fps_24, cue, 40) == Landing { beat: 3, offset: -6, is_hit: false }
}

test "there are no beats before the music starts" {
  cue = Cue { start: 48, tempo: 120, tolerance: 2 }
  expect landing(:fps_24, cue, 46) == Landing { beat: 0, offset: -2, is_hit: true }
  expect landing(:fps_24, cue, 36) == Landing { beat: 0, offset: -12, is_hit: false }
}

test "23.976 drifts from 24 by three frames in two minutes and five seconds" {
  expect landing(:fps_24, Cue {}, 3000) == Landing { beat: 250, offset: 0, is_hit: true }
  expect landing(:fps_23_976, Cue {}, 3000) == Landing { beat: 250, offset: 3, is_hit: false }
}

test "a miss by a hair doesn't show as the tolerance" {
  // One beat at 120.01 is 11.999 frames.
  expect landing(:fps_24, Cue { tempo: 120.01 }, 14)
    == Landing { beat: 1, offset: 2.01, is_hit: false }
}

test "the offset agrees with counting beats in seconds" (
  rate: FrameRate,
  tempo: Tempo,
  start: i8,
  frame: u16,
) {
  fps = F64(rate.frames) / F64(rate.seconds)
  seconds_per_beat = 60.0 / (F64(tempo.units) / 100.0)
  var nearest = 1.0e9
  for beat in 0..15_000 {
    nearest = min(nearest, (F64(frame) - F64(start) - F64(beat) * seconds_per_beat * fps).abs())
  }

  found = landing(rate, Cue { start, tempo }, frame)
  expect (F64(found.offset.units.abs()) / 100.0 - nearest).abs() < 0.0101
}

expect Cue { beats_per_bar: 3 }.bar_and_beat(0) == (1, 1)
expect Cue { beats_per_bar: 3 }.bar_and_beat(5) == (2, 3)
expect (tempo_text(120), tempo_text(96.5), tempo_text(96.05)) == ("120", "96.5", "96.05")

// Beat 8 is at frame 96, and from there a beat is 15 frames.
pub fn slowing() -> Cue { Cue { changes: [TempoChange { beat: 8, tempo: 96 }] } }

test "a change's own beat stays where it was, and its tempo spaces the beats after it" {
  expect [48, 96, 141, 201].map(frame => landing(:fps_24, slowing(), frame))
    == [4, 8, 11, 15].map(beat => Landing { beat, offset: 0, is_hit: true })
}

test "a frame midway between two beats takes the later, on either side of a change" {
  cue = Cue { changes: [TempoChange { beat: 8, tempo: 90 }] }
  expect landing(:fps_24, cue, 90) == Landing { beat: 8, offset: -6, is_hit: false }
  expect landing(:fps_24, cue, 104) == Landing { beat: 9, offset: -8, is_hit: false }
}

test "there are no beats after the last" {
  cue = Cue { ..slowing(), last_beat: 11 }
  expect landing(:fps_24, cue, 143) == Landing { beat: 11, offset: 2, is_hit: true }
  expect landing(:fps_24, cue, 201) == Landing { beat: 11, offset: 60, is_hit: false }
  expect landing(:fps_24, Cue { last_beat: 0 }, 12)
    == Landing { beat: 0, offset: 12, is_hit: false }
}

// Three beats at 140 and two at 70 are 72 frames, though no one of them is a whole number.
test "nothing is rounded at a change" {
  cue = Cue { tempo: 140, changes: [TempoChange { beat: 3, tempo: 70 }] }
  expect landing(:fps_24, cue, 70) == Landing { beat: 5, offset: -2, is_hit: true }
  expect landing(:fps_24, cue, 74) == Landing { beat: 5, offset: 2, is_hit: true }
  expect not landing(:fps_24, cue, 75).is_hit
  expect landing(:fps_24, Cue { ..cue, tolerance: 0 }, 72).is_hit
}

// Each tempo has one beat, and later the rest of a minute's.
test "nor is anything rounded through thirty changes" {
  primes = [23, 29, 31, 37, 41, 43, 47, 53, 59, 61, 67, 71, 73, 79, 83]
  var changes = List<TempoChange>(), beat = 1
  for i, tempo in primes[..] + primes {
    changes.push(TempoChange { beat, tempo: Hundredths.units(tempo * 100) })
    beat += if i < primes.size { 1 } else { tempo - 1 }
  }

  (cue, frame) = (Cue { changes, tolerance: 0 }, 12 + 15 * 60 * 24)
  expect landing(:fps_24, cue, frame) == Landing { beat, offset: 0, is_hit: true }
}

test "the latest changes and frames that there can be don't overflow" {
  (rate, tempos) = (each(FrameRate.all), each((20, 300), (300, 20), (300, 300)))
  changes = List.filled_by(30, i => {
    TempoChange {
      beat: 9_999_970 + i,
      tempo: Hundredths.units(tempos.1 * 100 - i % 2 * (tempos.1 / 300)),
    }
  })

  cue = Cue { start: -100_000, tempo: Hundredths.units(tempos.0 * 100), changes }
  expect landing(rate, cue, 30_000_000) == landing(rate, Cue { ..cue, changes: [] }, 30_000_000)
  expect landing(rate, cue, 30_000_000).beat < 6_300_000
}
