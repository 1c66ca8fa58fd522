// The composer's music, and how far a frame falls from its beats. A beat seldom lasts a whole
// number of frames, so this counts in ticks that divide both exactly, and rounds nothing before it
// decides.
import json { Json }
import ./frames { FrameRate }

pub type Hundredths = Decimal(2)

pub type Tempo = Hundredths where 20 <= it <= 300, "Enter a tempo from 20 to 300."
pub type WholeTempo = Int where 20 <= it <= 300, "Enter a whole number from 20 to 300."
pub type Tolerance = Int where 0 <= it <= 24, "Enter a whole number from 0 to 24."
pub type BeatsPerBar = Int where 1 <= it <= 12, "Enter a whole number from 1 to 12."

// A frame of a scene. It's negative for music that comes in over the scene before.
pub type SceneFrame = Int
  where -100_000 <= it <= 30_000_000, "Enter a frame from −100,000 to 30,000,000."

// The first beat is at `start`. `slowest` and `fastest` are the ends of the range that's ranked.
pub data Cue {
  start: SceneFrame = 0,
  tempo: Tempo = 120,
  tolerance: Tolerance = 2,
  beats_per_bar: BeatsPerBar = 4,
  slowest: WholeTempo = 80,
  fastest: WholeTempo = 140,
} where slowest <= fastest, "The slowest tempo to rank can't be above the fastest."

// The whole crew may see all of a cue.
pub Cue is Json

// The settings that decide what's a hit.
pub fn Cue.timing(self) -> (Int, Tempo, Int) { (@start, @tempo, @tolerance) }

// Writes 96 and 96.5, and not 96.00 and 96.50.
pub fn tempo_text(tempo: Tempo) -> Text {
  text = tempo.text()
  Text(text.strip_suffix(".00") else text.strip_suffix("0") else text)
}

fn ticks_per_beat(rate: FrameRate) -> Int { 6000 * rate.frames }

fn ticks_per_frame(rate: FrameRate, cue: Cue) -> Int { cue.tempo.units * rate.seconds }

// This is rounded, so it's only for drawing and playing.
pub fn frames_per_beat(rate: FrameRate, cue: Cue) -> F64 {
  F64(ticks_per_beat(rate)) / F64(ticks_per_frame(rate, cue))
}

// `beat` is the nearest one, counting from 0. `offset` is how many frames the picture comes after
// it, rounded for showing, and is negative if the picture comes first.
pub data Landing { beat: Int, offset: Hundredths, is_hit: Bool }

// The seconds from the start to a frame, less the seconds to a beat, with both multiplied by the
// rate's frames and the tempo's hundredths so that nothing is divided.
spec fn gap(rate: FrameRate, cue: Cue, frame: Int, beat: Int) -> Int {
  (frame - cue.start) * rate.seconds * cue.tempo.units - beat * 60 * 100 * rate.frames
}

spec fn is_within(rate: FrameRate, cue: Cue, frame: Int, beat: Int) -> Bool {
  allowed = cue.tolerance * rate.seconds * cue.tempo.units
  -allowed <= gap(rate, cue, frame, beat) <= allowed
}

pub fn landing(rate: FrameRate, cue: Cue, frame: Int) -> Landing {
  // It's a hit exactly when one of the music's beats is within the tolerance.
  claim result.beat >= 0
  claim if result.is_hit { is_within(rate, cue, frame, result.beat) }
  claim every other: Int {
    if other >= 0 and is_within(rate, cue, frame, other) { result.is_hit }
  }

  // No beat is nearer than the one that's named.
  claim every other: Int {
    if other >= 0 {
      gap(rate, cue, frame, result.beat).abs() <= gap(rate, cue, frame, other).abs()
    }
  }

  // The figure on the screen never contradicts the verdict beside it.
  claim result.is_hit == (result.offset.units.abs() <= cue.tolerance * 100)

  // It says "after" only if the picture comes after that beat, and "before" only if it comes first.
  claim if result.offset > 0 { gap(rate, cue, frame, result.beat) > 0 }
  claim if result.offset < 0 { gap(rate, cue, frame, result.beat) < 0 }

  // It's the true distance to the nearest hundredth, or for a miss by a hair, to the next one up.
  spec one_frame = rate.seconds * cue.tempo.units
  spec rounding = (result.offset.units * one_frame - 100 * gap(rate, cue, frame, result.beat)).abs()
  claim 2 * rounding <= one_frame
    or (rounding < one_frame and result.offset.units.abs() == cue.tolerance * 100 + 1)

  (per_frame, per_beat) = (ticks_per_frame(rate, cue), ticks_per_beat(rate))
  since_start = (frame - cue.start) * per_frame
  beat = if since_start < 0 { 0 } else { divide_rounding(since_start, per_beat) }
  error = since_start - beat * per_beat
  is_hit = error.abs() <= cue.tolerance * per_frame

  // A miss by 2.004 frames shows as 2.01, since 2.00 would look like a hit.
  rounded = divide_rounding(error.abs() * 100, per_frame)
  shown = if is_hit { rounded } else { max(rounded, cue.tolerance * 100 + 1) }
  Landing { beat, offset: Hundredths.units(if error < 0 { -shown } else { shown }), is_hit }
}

// Halves round up.
pub fn divide_rounding(amount: Int, divisor: Int) -> Int {
  require amount >= 0 and divisor > 0
  claim -divisor < 2 * (result * divisor - amount) <= divisor

  (2 * amount + divisor) / (2 * divisor)
}

// Returns a beat's bar, and its place in that bar, as a musician counts them.
pub fn Cue.bar_and_beat(self, beat: Int) -> (Int, Int) {
  claim if beat >= 0 {
    1 <= result.1 <= @beats_per_bar and (result.0 - 1) * @beats_per_bar + result.1 == beat + 1
  }

  (beat / @beats_per_bar + 1, beat % @beats_per_bar + 1)
}
