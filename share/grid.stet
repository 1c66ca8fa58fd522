// Where the music's beats fall, worked out once so that any number of frames can be scored.
//
// Time is counted from the first beat, in *slices* of half a hundredth of a frame or less. Each
// section also splits a slice into *ticks*, so that its own beats are a whole number of ticks long.
// A section may still begin between two ticks, and then counts as beginning on the odd one. All
// that a distance is compared with is even, so every comparison comes out as it would with no
// rounding.
import ./beats
import ./beats { BeatCount, Cue, Hundredths, Landing, Tempo, Tolerance }
import ./exact
import ./exact { Exact }
import ./frames { FrameRate }

part grid_proofs

fn slices_per_frame(rate: FrameRate) -> Int { 200 * rate.seconds }

// Divide this by a tempo's hundredths for the slices in one of its beats.
fn beat_slices(rate: FrameRate) -> Int { 200 * 6000 * rate.frames }

// `start` is the time of its first beat, which is `ticks` after the slice `start.whole`.
type Section { beat: BeatCount, tempo: Tempo, start: Exact, ticks: Int }
  claim stands_for(@ticks, 2 * @tempo.units * @start.remainder(), @start.denominator())

fn Section.new(beat: BeatCount, tempo: Tempo, take start: Exact) -> Section {
  claim result.beat == beat and result.tempo == tempo and result.start == start

  pairs = start.fraction_times(tempo.units)
  Section { beat, tempo, start, ticks: 2 * pairs.whole + if pairs.is_whole() { 0 } else { 1 } }
}

fn Section.time_of(self, rate: FrameRate, beat: BeatCount) -> Exact {
  claim is_later_by(result, @start, (beat - @beat) * 200 * 6000 * rate.frames, @tempo.units)

  @start.plus((beat - @beat) * beat_slices(rate), @tempo.units)
}

pub type Grid { pub readonly rate: FrameRate, pub readonly cue: Cue, sections: List<Section> }
  claim @sections.size == @cue.changes.size + 1
  claim every i, section in @sections { section.is_number(i, @rate, @cue) }

pub fn Grid.new(rate: FrameRate, cue: Cue) -> Grid {
  claim result.rate == rate and result.cue == cue

  var sections: List<Section> = [Section(0, cue.tempo, exact.zero())]
  for i, change in cue.changes {
    invariant sections.size == i + 1
    invariant every k, section in sections { section.is_number(k, rate, cue) }

    start = sections[i].time_of(rate, change.beat)
    proof time_is_right(rate, cue, i, sections[i], change.beat, start)
    sections.push(Section(change.beat, change.tempo, start))
  }

  Grid { rate, cue, sections }
}

fn Grid.slice_at(self, frame: Int) -> Int { (frame - @cue.start) * slices_per_frame(@rate) }

// The last section that begins before this slice, or else the first.
fn Grid.section_at(self, slice: Int) -> Int {
  claim 0 <= result < @sections.size
  claim result == 0 or @sections[result].start.whole < slice
  claim result == @sections.size - 1 or slice <= @sections[result + 1].start.whole

  max(@sections.partition_point(section => section.start.whole < slice) - 1, 0)
}

// `beats.landing` says what follows from these claims.
pub fn Grid.landing(self, frame: Int) -> Landing {
  claim @cue.has_beat(result.beat) and beats.beats_its_neighbors(@rate, @cue, frame, result.beat)
  claim result.measures(
    beats.gap(@rate, @cue, frame, result.beat),
    beats.one_frame(@rate, @cue),
    @cue.tolerance,
  )

  slice = @slice_at(frame)
  number = @section_at(slice)
  section = @sections[number]
  since_start = (slice - section.start.whole) * 2 * section.tempo.units - section.ticks
  per_beat = 2 * beat_slices(@rate)
  count = if since_start < 0 { 0 } else { beats.divide_rounding(since_start, per_beat) }
  beat = min(section.beat + count, @cue.last_beat else section.beat + count)
  error = since_start - (beat - section.beat) * per_beat
  proof beat_is_nearest(self, frame, number, beat, error)
  per_hundredth = 4 * @rate.seconds * section.tempo.units
  found = measure(beat, error, per_hundredth, @cue.tolerance)
  proof measure_is_true(
    found,
    error,
    @rate.seconds * section.tempo.units,
    @cue.tolerance,
    beats.gap(@rate, @cue, frame, beat),
    @cue.share_at(section.tempo),
  )
  found
}

// `error` is in ticks.
fn measure(beat: Int, error: Int, per_hundredth: Int, tolerance: Tolerance) -> Landing {
  require per_hundredth > 0
  claim result.beat == beat and is_measured(result, error, per_hundredth, tolerance)

  is_hit = error.abs() <= tolerance * 100 * per_hundredth

  // A miss by 2.004 frames shows as 2.01, since 2.00 would look like a hit.
  rounded = beats.divide_rounding(error.abs(), per_hundredth)
  shown = if is_hit { rounded } else { max(rounded, tolerance * 100 + 1) }
  Landing { beat, offset: Hundredths.units(if error < 0 { -shown } else { shown }), is_hit }
}

// The section whose tempo follows this beat.
fn Grid.section_after(self, beat: Int) -> Int {
  claim 0 <= result < @sections.size
  claim if beat >= 0 { @cue.spans(result, beat) }

  @cue.changes.partition_point(change => change.beat <= beat)
}

pub type Needed = found(Tempo) | too_slow | too_fast

// The tempo from the beat `from` that puts the beat `to` on this frame, to the nearest hundredth.
pub fn Grid.tempo_to_land(self, from: BeatCount, to: BeatCount, frame: Int) -> Needed {
  claim if result is :found(tempo) { beats.is_tempo_to_land(@rate, @cue, from, to, frame, tempo) }

  number = @section_after(from)
  start = @sections[number].time_of(@rate, from)
  proof time_is_right(@rate, @cue, number, @sections[number], from, start)
  (slice, length) = (@slice_at(frame), (to - from) * beat_slices(@rate))
  var low = 2000, high = 30_001
  if not rounds_to_at_least(low, start, slice, length) { return :too_slow }
  if rounds_to_at_least(high, start, slice, length) { return :too_fast }
  while high - low > 1 {
    invariant 2000 <= low < high <= 30_001
    invariant is_at_least(low, start, slice, length) and not is_at_least(high, start, slice, length)

    middle = (low + high) / 2
    if rounds_to_at_least(middle, start, slice, length) { low = middle } else { high = middle }
  }

  proof rounding_is_true(@rate, @cue, from, to - from, frame, start, low)
  proof rounding_is_true(@rate, @cue, from, to - from, frame, start, low + 1)
  :found(Hundredths.units(low))
}

// Whether `length / (slice - start)` is at least `hundredths` less a half, so halves round up.
fn rounds_to_at_least(hundredths: Int, start: Exact, slice: Int, length: Int) -> Bool {
  claim result == is_at_least(hundredths, start, slice, length)

  halves = 2 * hundredths - 1
  parts = start.fraction_times(halves)
  proof scaling_keeps_order(
    halves * (slice - start.whole) - parts.whole,
    2 * length,
    start.denominator(),
  )
  halves * (slice - start.whole) - parts.whole <= 2 * length
}

// ## For drawing and playing
// These are rounded, and go on past the end at the last tempo.

fn Grid.start_frame(self, section: Section) -> F64 {
  F64(@cue.start) + section.start.to_float() / F64(slices_per_frame(@rate))
}

pub fn Grid.frame_of(self, beat: Int) -> F64 {
  section = @sections[@section_after(beat)]
  @start_frame(section) + F64(beat - section.beat) * beats.frames_per_beat(@rate, section.tempo)
}

// How many beats after the first a frame is.
pub fn Grid.beats_to(self, frame: Int) -> F64 {
  section = @sections[@section_at(@slice_at(frame))]
  F64(section.beat)
    + (F64(frame) - @start_frame(section)) / beats.frames_per_beat(@rate, section.tempo)
}
