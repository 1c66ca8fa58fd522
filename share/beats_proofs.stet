// Lemmas about the times of a cue's beats.
part of beats

// What a beat at this tempo lasts, less the factor that all beats share.
pub spec fn Cue.share_at(self, tempo: Tempo) -> Int { @scale() / tempo.units }

proof fn product_has_factor(changes: [TempoChange], i: Int) {
  require 0 <= i < changes.size
  claim product(changes) == product_without(changes, i) * changes[i].tempo.units

  if i < changes.size - 1 { product_has_factor(changes[..changes.size - 1], i) }
}

spec fn product_without(changes: [TempoChange], i: Int) -> Int {
  require 0 <= i < changes.size

  rest = changes[..changes.size - 1]
  if i == rest.size {
    product(rest)
  } else {
    product_without(rest, i) * changes[rest.size].tempo.units
  }
}

proof fn divides(whole: Int, times: Int, divisor: Int) {
  require whole > 0, divisor > 0, whole == times * divisor
  claim whole / divisor > 0 and whole / divisor * divisor == whole

  division_is_unique(whole, divisor, times, 0)
}

// The division in `beat_time` leaves nothing over.
pub proof fn tempo_divides_scale(cue: Cue, beat: Int) {
  claim cue.share_at(cue.tempo_in_force(beat)) > 0
  claim cue.share_at(cue.tempo_in_force(beat)) * cue.tempo_in_force(beat).units == cue.scale()

  if cue.changes.find_last_where(change => change.beat <= beat) is some(i) {
    product_has_factor(cue.changes, i)
    prove cue.tempo_in_force(beat) == cue.changes[i].tempo
    divides(
      cue.scale(),
      cue.tempo.units * product_without(cue.changes, i),
      cue.changes[i].tempo.units,
    )
  } else {
    divides(cue.scale(), product(cue.changes), cue.tempo.units)
  }
}

pub proof fn changes_are_in_order(cue: Cue) {
  claim every i in 0..cue.changes.size {
    every j in i + 1..cue.changes.size { cue.changes[i].beat < cue.changes[j].beat }
  }
}

pub proof fn beats_are_in_order(rate: FrameRate, cue: Cue, earlier: Int, later: Int) {
  require 0 <= earlier <= later
  decreases later
  claim beat_time(rate, cue, earlier) <= beat_time(rate, cue, later)
  claim if earlier < later { beat_time(rate, cue, earlier) < beat_time(rate, cue, later) }

  if earlier < later {
    beats_are_in_order(rate, cue, earlier, later - 1)
    tempo_divides_scale(cue, later - 1)
  }
}

// Sections are numbered from 0.
pub spec fn Cue.first_beat_of(self, section: Int) -> Int {
  require 0 <= section <= @changes.size

  if section == 0 { 0 } else { @changes[section - 1].beat }
}

pub spec fn Cue.tempo_of(self, section: Int) -> Tempo {
  require 0 <= section <= @changes.size

  if section == 0 { @tempo } else { @changes[section - 1].tempo }
}

// Whether the beat is the section's first, the next section's first, or between them.
pub spec fn Cue.spans(self, section: Int, beat: Int) -> Bool {
  0 <= section <= @changes.size
    and @first_beat_of(section) <= beat
    and (section == @changes.size or beat <= @changes[section].beat)
}

pub proof fn section_has_its_tempo(cue: Cue, section: Int, beat: Int) {
  require cue.spans(section, beat), cue.spans(section, beat + 1)
  claim cue.tempo_in_force(beat) == cue.tempo_of(section)

  changes_are_in_order(cue)
}

pub proof fn section_is_even(rate: FrameRate, cue: Cue, section: Int, beat: Int) {
  require cue.spans(section, beat)
  decreases beat
  claim beat_time(rate, cue, beat)
    == beat_time(rate, cue, cue.first_beat_of(section))
      + (beat - cue.first_beat_of(section)) * 6000 * rate.frames
        * cue.share_at(cue.tempo_of(section))

  if beat > cue.first_beat_of(section) {
    section_is_even(rate, cue, section, beat - 1)
    section_has_its_tempo(cue, section, beat - 1)
  }
}

// Whether the frame is no nearer the beat before this one, and nearer this than the next.
pub spec fn beats_its_neighbors(rate: FrameRate, cue: Cue, frame: Int, beat: Int) -> Bool {
  (beat == 0 or gap(rate, cue, frame, beat - 1) + gap(rate, cue, frame, beat) >= 0)
    and (cue.last_beat == beat or gap(rate, cue, frame, beat) + gap(rate, cue, frame, beat + 1) < 0)
}

spec fn is_preferred(rate: FrameRate, cue: Cue, frame: Int, beat: Int, other: Int) -> Bool {
  (own, others) = (gap(rate, cue, frame, beat).abs(), gap(rate, cue, frame, other).abs())
  own < others or (own == others and other <= beat)
}

proof fn no_beat_is_nearer(rate: FrameRate, cue: Cue, frame: Int, beat: Int, other: Int) {
  require cue.has_beat(beat), cue.has_beat(other), beats_its_neighbors(rate, cue, frame, beat)
  claim is_preferred(rate, cue, frame, beat, other)

  if other < beat {
    beats_are_in_order(rate, cue, other, beat - 1)
    beats_are_in_order(rate, cue, beat - 1, beat)
  } else if other > beat {
    beats_are_in_order(rate, cue, beat, beat + 1)
    beats_are_in_order(rate, cue, beat + 1, other)
  }
}

// Whether the verdict and the offset are right for this gap, where a frame is `whole`.
pub spec fn Landing.measures(self, distance: Int, whole: Int, tolerance: Int) -> Bool {
  rounding = (@offset.units * whole - 100 * distance).abs()
  @is_hit == (distance.abs() <= tolerance * whole)
    and @is_hit == (@offset.units.abs() <= tolerance * 100)
    and (@offset <= 0 or distance > 0)
    and (@offset >= 0 or distance < 0)
    and (2 * rounding <= whole or (rounding < whole and @offset.units.abs() == tolerance * 100 + 1))
}

// ## Two pieces of music

proof fn tempos_agree(was: Cue, now: Cue, own: Int, beat: Int) {
  require agree_before(was, now, own), 0 <= beat < own
  claim was.tempo_in_force(beat) == now.tempo_in_force(beat)

  changes_are_in_order(was)
  changes_are_in_order(now)
  if was.changes.find_last_where(change => change.beat <= beat) is some(i) {
    prove now.changes.has(was.changes[i])
  }

  if now.changes.find_last_where(change => change.beat <= beat) is some(j) {
    prove was.changes.has(now.changes[j])
  }
}

proof fn next_beat_stays(rate: FrameRate, was: Cue, now: Cue, beat: Int) {
  require beat >= 0, is_same_time(rate, was, now, beat)
  require was.tempo_in_force(beat) == now.tempo_in_force(beat)
  claim is_same_time(rate, was, now, beat + 1)

  tempo = was.tempo_in_force(beat)
  tempo_divides_scale(was, beat)
  tempo_divides_scale(now, beat)
  multiply_both_sides(
    now.scale(),
    now.share_at(tempo) * tempo.units,
    was.share_at(tempo) * rate.frames,
  )
  multiply_both_sides(
    was.scale(),
    was.share_at(tempo) * tempo.units,
    now.share_at(tempo) * rate.frames,
  )
}

pub proof fn is_at_most_in_both(a: Int, a_scale: Int, b: Int, b_scale: Int, limit: Int) {
  require a_scale > 0, b_scale > 0, a * b_scale == b * a_scale
  claim (a <= limit * a_scale) == (b <= limit * b_scale)
  claim (a >= limit * a_scale) == (b >= limit * b_scale)

  scaling_keeps_order(a, limit * a_scale, b_scale)
  scaling_keeps_order(b, limit * b_scale, a_scale)
}

pub proof fn hit_stays(rate: FrameRate, was: Cue, now: Cue, own: Int, frame: Int, beat: Int) {
  require agree_before(was, now, own), 0 <= beat <= own, was.tolerance == now.tolerance
  claim is_within(rate, was, frame, beat) == is_within(rate, now, frame, beat)

  change_moves_no_earlier_beat(rate, was, now, own, beat)
  (old_time, new_time) = (beat_time(rate, was, beat), beat_time(rate, now, beat))
  (since_start, allowed) = ((frame - was.start) * rate.seconds, was.tolerance * rate.seconds)
  is_at_most_in_both(old_time, was.scale(), new_time, now.scale(), since_start - allowed)
  is_at_most_in_both(old_time, was.scale(), new_time, now.scale(), since_start + allowed)
}
