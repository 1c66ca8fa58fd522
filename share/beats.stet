// The composer's music, and what it means for a frame to be on one of its beats.
import json { Json }
import ./frames { FrameRate }
import ./grid { Grid }

part beats_proofs

pub type Hundredths = Decimal(2)

pub type Tempo = Hundredths where 20 <= it <= 300, "Enter a tempo from 20 to 300."
pub type WholeTempo = Int where 20 <= it <= 300, "Enter a whole number from 20 to 300."
pub type Tolerance = Int where 0 <= it <= 24, "Enter a whole number from 0 to 24."
pub type BeatsPerBar = Int where 1 <= it <= 12, "Enter a whole number from 1 to 12."

// A frame of a scene. It's negative for music that comes in over the scene before.
pub type SceneFrame = Int
  where -100_000 <= it <= 30_000_000, "Enter a frame from −100,000 to 30,000,000."

// A beat's count from the first, which is 0. The longest scene at the fastest tempo has fewer.
pub type BeatCount = Int where 0 <= it <= 10_000_000, "That's later than any scene can reach."

// `tempo` spaces the beats after `beat`.
pub data TempoChange { beat: BeatCount, tempo: Tempo }

pub const max_changes = 30

// The first beat is at `start`, and `tempo` lasts until the first change. `slowest` and `fastest`
// are the ends of the range that's ranked.
pub data Cue {
  start: SceneFrame = 0,
  tempo: Tempo = 120,
  tolerance: Tolerance = 2,
  beats_per_bar: BeatsPerBar = 4,
  slowest: WholeTempo = 80,
  fastest: WholeTempo = 140,
  changes: List<TempoChange> = [],
  last_beat: BeatCount? = none,
}
  where slowest <= fastest, "The slowest tempo to rank can't be above the fastest.",
    changes.size <= max_changes, "The music can have at most 30 tempo changes.",
    every change in changes { change.beat > 0 }, "A tempo change can't be on the first beat.",
    every i in 1..changes.size { changes[i - 1].beat < changes[i].beat },
    "Two tempo changes can't be on one beat, or out of order.",
    every change in changes { change.beat < (last_beat else change.beat + 1) },
    "The end has to be later than every tempo change."

// The whole crew may see all of a cue.
pub Cue is Json
pub TempoChange is Json

pub fn Cue.change_at(self, beat: Int) -> TempoChange? {
  @changes.first_where(change => change.beat == beat)
}

pub fn Cue.has_beat(self, beat: Int) -> Bool { 0 <= beat <= (@last_beat else beat) }

// A section runs from the first beat or a change to the next change.
pub fn Cue.section_starts(self) -> List<Int> { [0] + @changes.map(change => Int(change.beat)) }

// The tempo from this beat to the next.
pub fn Cue.tempo_after(self, beat: Int) -> Tempo {
  claim result == @tempo_in_force(beat)

  @changes.last_where(change => change.beat <= beat)?.tempo else @tempo
}

// Writes 96 and 96.5, and not 96.00 and 96.50.
pub fn tempo_text(tempo: Tempo) -> Text {
  text = tempo.text()
  Text(text.strip_suffix(".00") else text.strip_suffix("0") else text)
}

// This is rounded, so it's only for drawing and playing.
pub fn frames_per_beat(rate: FrameRate, tempo: Tempo) -> F64 {
  F64(6000 * rate.frames) / F64(tempo.units * rate.seconds)
}

// `beat` is the nearest one, counting from 0. `offset` is how many frames the picture comes after
// it, rounded for showing, and is negative if the picture comes first.
pub data Landing { beat: Int, offset: Hundredths, is_hit: Bool }

// Claims count time in units that divide a frame and every beat exactly. A second has this many,
// times the rate's frames.
pub spec fn Cue.scale(self) -> Int { @tempo.units * product(@changes) }

spec fn product(changes: [TempoChange]) -> Int {
  claim result > 0

  last = changes.last() else return 1
  product(changes[..changes.size - 1]) * last.tempo.units
}

pub spec fn one_frame(rate: FrameRate, cue: Cue) -> Int { rate.seconds * cue.scale() }

// The tempo of the latest change that's on this beat or before it, or else the first tempo.
pub spec fn Cue.tempo_in_force(self, beat: Int) -> Tempo {
  latest = @changes.find_last_where(change => change.beat <= beat) else return @tempo
  @changes[latest].tempo
}

// The time from the first beat to this one. Each beat lasts 60 seconds, divided by its tempo.
pub spec fn beat_time(rate: FrameRate, cue: Cue, beat: Int) -> Int {
  if beat <= 0 { return 0 }
  beat_time(rate, cue, beat - 1)
    + 60 * 100 * rate.frames * (cue.scale() / cue.tempo_in_force(beat - 1).units)
}

// How long after a beat a frame comes.
pub spec fn gap(rate: FrameRate, cue: Cue, frame: Int, beat: Int) -> Int {
  (frame - cue.start) * one_frame(rate, cue) - beat_time(rate, cue, beat)
}

pub spec fn is_within(rate: FrameRate, cue: Cue, frame: Int, beat: Int) -> Bool {
  allowed = cue.tolerance * one_frame(rate, cue)
  -allowed <= gap(rate, cue, frame, beat) <= allowed
}

// To score many frames, make the Grid once.
pub fn landing(rate: FrameRate, cue: Cue, frame: Int) -> Landing {
  // It's a hit exactly when one of the music's beats is within the tolerance.
  claim cue.has_beat(result.beat)
  claim if result.is_hit { is_within(rate, cue, frame, result.beat) }
  claim every other: Int {
    if cue.has_beat(other) and is_within(rate, cue, frame, other) { result.is_hit }
  }

  // No beat is nearer than the one that's named, and of two that are as near, it's the later.
  claim every other: Int {
    if cue.has_beat(other) {
      gap(rate, cue, frame, result.beat).abs() <= gap(rate, cue, frame, other).abs()
    }
  }

  claim every other: Int {
    if cue.has_beat(other) and other > result.beat {
      gap(rate, cue, frame, result.beat).abs() < gap(rate, cue, frame, other).abs()
    }
  }

  // The figure on the screen never contradicts the verdict beside it.
  claim result.is_hit == (result.offset.units.abs() <= cue.tolerance * 100)

  // It says "after" only if the picture comes after that beat, and "before" only if it comes first.
  claim if result.offset > 0 { gap(rate, cue, frame, result.beat) > 0 }
  claim if result.offset < 0 { gap(rate, cue, frame, result.beat) < 0 }

  // It's the true distance to the nearest hundredth, or for a miss by a hair, to the next one up.
  spec whole = one_frame(rate, cue)
  spec rounding = (result.offset.units * whole - 100 * gap(rate, cue, frame, result.beat)).abs()
  claim 2 * rounding <= whole
    or (rounding < whole and result.offset.units.abs() == cue.tolerance * 100 + 1)

  found = Grid(rate, cue).landing(frame)
  prove every other: Int {
    if cue.has_beat(other) { is_preferred(rate, cue, frame, found.beat, other) }
  } by {
    no_beat_is_nearer(rate, cue, frame, found.beat, other)
  }

  found
}

// Whether two pieces of music have this beat at the very same time.
pub spec fn is_same_time(rate: FrameRate, was: Cue, now: Cue, beat: Int) -> Bool {
  was.start == now.start
    and beat_time(rate, was, beat) * now.scale() == beat_time(rate, now, beat) * was.scale()
}

// Whether their starts and tempos differ only from this beat on.
pub spec fn agree_before(was: Cue, now: Cue, beat: Int) -> Bool {
  was.start == now.start
    and (beat <= 0 or was.tempo == now.tempo)
    and every change in was.changes { change.beat >= beat or now.changes.has(change) }
    and every change in now.changes { change.beat >= beat or was.changes.has(change) }
}

// However a tempo change is added, altered or removed, that moves neither its own beat nor an
// earlier one.
pub proof fn change_moves_no_earlier_beat(
  rate: FrameRate,
  was: Cue,
  now: Cue,
  own: Int,
  beat: Int,
) {
  require agree_before(was, now, own), 0 <= beat <= own
  decreases beat
  claim is_same_time(rate, was, now, beat)

  if beat > 0 {
    change_moves_no_earlier_beat(rate, was, now, own, beat - 1)
    tempos_agree(was, now, own, beat - 1)
    next_beat_stays(rate, was, now, beat - 1)
  }
}

// Whether this is, to the nearest hundredth, the tempo at which the beats from `from` to `to` last
// from that first one to the frame. Halves round up.
pub spec fn is_tempo_to_land(
  rate: FrameRate,
  cue: Cue,
  from: Int,
  to: Int,
  frame: Int,
  tempo: Tempo,
) -> Bool {
  (span, minutes) =
    (gap(rate, cue, frame, from), (to - from) * 60 * 100 * rate.frames * cue.scale())
  (2 * tempo.units - 1) * span <= 2 * minutes < (2 * tempo.units + 1) * span
}

// With no changes, every beat is as long as the first.
pub proof fn one_tempo_is_steady(rate: FrameRate, cue: Cue, frame: Int, beat: Int) {
  require cue.changes.is_empty(), beat >= 0
  claim one_frame(rate, cue) == rate.seconds * cue.tempo.units
  claim gap(rate, cue, frame, beat)
    == (frame - cue.start) * rate.seconds * cue.tempo.units - beat * 60 * 100 * rate.frames

  section_is_even(rate, cue, 0, beat)
  prove cue.share_at(cue.tempo) == 1
}

// Halves round up.
pub fn divide_rounding(amount: Int, divisor: Int) -> Int {
  require amount >= 0 and divisor > 0
  claim -divisor < 2 * (result * divisor - amount) <= divisor

  (2 * amount + divisor) / (2 * divisor)
}

// Returns a beat's bar, and its place in that bar, as a musician counts them.
pub fn Cue.bar_and_beat(self, beat: Int) -> (Int, Int) {
  claim if beat >= 0 {
    1 <= result.1 <= @beats_per_bar and (result.0 - 1) * @beats_per_bar + result.1 == beat + 1
  }

  (beat / @beats_per_bar + 1, beat % @beats_per_bar + 1)
}

pub fn Cue.place_text(self, beat: Int) -> Text {
  (bar, beat_in_bar) = @bar_and_beat(beat)
  "bar {bar}, beat {beat_in_bar}"
}
