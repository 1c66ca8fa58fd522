// Why counting in ticks gives the answers that `beats.gap` does.
part of grid

// Whether `ticks` is `amount / divisor`, or else is odd and less than one from it.
spec fn stands_for(ticks: Int, amount: Int, divisor: Int) -> Bool {
  divisor > 0
    and (ticks - 1) * divisor < amount < (ticks + 1) * divisor
    and (ticks % 2 != 0 or amount == ticks * divisor)
}

proof fn compares_alike(ticks: Int, amount: Int, divisor: Int, pairs: Int) {
  require stands_for(ticks, amount, divisor)
  claim (ticks < 2 * pairs) == (amount < 2 * pairs * divisor)
  claim (ticks > 2 * pairs) == (amount > 2 * pairs * divisor)

  scaling_keeps_order(ticks, 2 * pairs, divisor)
}

proof fn stands_for_equal(ticks: Int, amount: Int, divisor: Int, other: Int, other_divisor: Int) {
  require stands_for(ticks, amount, divisor), other_divisor > 0
  require amount * other_divisor == other * divisor
  claim stands_for(ticks, other, other_divisor)

  scaling_keeps_order((ticks - 1) * divisor, amount, other_divisor)
  scaling_keeps_order(amount, (ticks + 1) * divisor, other_divisor)
  scaling_keeps_order(amount, ticks * divisor, other_divisor)
  scaling_keeps_order((ticks - 1) * other_divisor, other, divisor)
  scaling_keeps_order(other, (ticks + 1) * other_divisor, divisor)
  scaling_keeps_order(other, ticks * other_divisor, divisor)
}

proof fn stands_for_rest(ticks: Int, amount: Int, divisor: Int, pairs: Int) {
  require stands_for(ticks, amount, divisor)
  claim stands_for(2 * pairs - ticks, 2 * pairs * divisor - amount, divisor)
}

// ## When each section begins

spec fn is_later_by(later: Exact, earlier: Exact, amount: Int, divisor: Int) -> Bool {
  later.denominator() == earlier.denominator() * divisor
    and later.numerator() == earlier.numerator() * divisor + amount * earlier.denominator()
}

spec fn is_time_of(slices: Exact, rate: FrameRate, cue: Cue, beat: Int) -> Bool {
  slices.numerator() * cue.scale() == 200 * beats.beat_time(rate, cue, beat) * slices.denominator()
}

spec fn Section.is_number(self, number: Int, rate: FrameRate, cue: Cue) -> Bool {
  0 <= number <= cue.changes.size
    and @beat == cue.first_beat_of(number)
    and @tempo == cue.tempo_of(number)
    and is_time_of(@start, rate, cue, @beat)
}

proof fn section_divides_scale(cue: Cue, number: Int) {
  require 0 <= number <= cue.changes.size
  claim cue.share_at(cue.tempo_of(number)) > 0
  claim cue.share_at(cue.tempo_of(number)) * cue.tempo_of(number).units == cue.scale()

  beats.section_has_its_tempo(cue, number, cue.first_beat_of(number))
  beats.tempo_divides_scale(cue, cue.first_beat_of(number))
}

proof fn sum_is_right(
  top: Int,
  bottom: Int,
  time: Int,
  added: Int,
  share: Int,
  tempo: Int,
  scale: Int,
) {
  require scale == share * tempo, top * scale == time * bottom
  claim (top * tempo + added * bottom) * scale == (time + added * share) * (bottom * tempo)

  multiply_both_sides(top * scale, time * bottom, tempo)
  multiply_both_sides(scale, share * tempo, added * bottom)
}

proof fn time_is_right(
  rate: FrameRate,
  cue: Cue,
  number: Int,
  section: Section,
  beat: Int,
  time: Exact,
) {
  require section.is_number(number, rate, cue), cue.spans(number, beat)
  require is_later_by(
    time,
    section.start,
    (beat - section.beat) * 200 * 6000 * rate.frames,
    section.tempo.units,
  )
  claim is_time_of(time, rate, cue, beat)

  beats.section_is_even(rate, cue, number, beat)
  section_divides_scale(cue, number)
  sum_is_right(
    section.start.numerator(),
    section.start.denominator(),
    200 * beats.beat_time(rate, cue, section.beat),
    (beat - section.beat) * 200 * 6000 * rate.frames,
    cue.share_at(section.tempo),
    section.tempo.units,
    cue.scale(),
  )
}

// ## Which beat is nearest

spec fn slice_of(rate: FrameRate, cue: Cue, frame: Int) -> Int {
  (frame - cue.start) * 200 * rate.seconds
}

// The ticks from a beat of the section to a slice.
spec fn Section.error(self, rate: FrameRate, slice: Int, beat: Int) -> Int {
  (slice - @start.whole) * 2 * @tempo.units - @ticks - (beat - @beat) * 400 * 6000 * rate.frames
}

proof fn start_in_ticks(rate: FrameRate, cue: Cue, number: Int, section: Section) {
  require section.is_number(number, rate, cue)

  spec share = cue.share_at(section.tempo)
  spec (whole, tempo) = (section.start.whole, section.tempo.units)
  claim stands_for(
    section.ticks,
    400 * beats.beat_time(rate, cue, section.beat) - 2 * whole * tempo * share,
    share,
  )

  section_divides_scale(cue, number)
  multiply_both_sides(cue.scale(), share * tempo, section.start.numerator())
  stands_for_equal(
    section.ticks,
    2 * tempo * section.start.remainder(),
    section.start.denominator(),
    400 * beats.beat_time(rate, cue, section.beat) - 2 * whole * tempo * share,
    share,
  )
}

proof fn error_stands_for_gap(
  rate: FrameRate,
  cue: Cue,
  number: Int,
  section: Section,
  frame: Int,
  beat: Int,
) {
  require section.is_number(number, rate, cue), cue.spans(number, beat)
  claim stands_for(
    section.error(rate, slice_of(rate, cue, frame), beat),
    400 * beats.gap(rate, cue, frame, beat),
    cue.share_at(section.tempo),
  )

  (share, whole, tempo) = (cue.share_at(section.tempo), section.start.whole, section.tempo.units)
  start = 400 * beats.beat_time(rate, cue, section.beat) - 2 * whole * tempo * share
  pairs =
    (slice_of(rate, cue, frame) - whole) * tempo - (beat - section.beat) * 200 * 6000 * rate.frames
  start_in_ticks(rate, cue, number, section)
  stands_for_rest(section.ticks, start, share, pairs)
  section_divides_scale(cue, number)
  beats.section_is_even(rate, cue, number, beat)
  multiply_both_sides(cue.scale(), share * tempo, (frame - cue.start) * rate.seconds)
  prove 400 * beats.gap(rate, cue, frame, beat) == 2 * pairs * share - start
  prove section.error(rate, slice_of(rate, cue, frame), beat) == 2 * pairs - section.ticks
}

proof fn begins_before(rate: FrameRate, cue: Cue, number: Int, section: Section, frame: Int) {
  require section.is_number(number, rate, cue)

  spec slice = slice_of(rate, cue, frame)
  claim (section.start.whole < slice) == (beats.gap(rate, cue, frame, section.beat) > 0)

  error_stands_for_gap(rate, cue, number, section, frame, section.beat)
  compares_alike(
    section.error(rate, slice, section.beat),
    400 * beats.gap(rate, cue, frame, section.beat),
    cue.share_at(section.tempo),
    0,
  )
  compares_alike(
    section.ticks,
    2 * section.tempo.units * section.start.remainder(),
    section.start.denominator(),
    0,
  )
  compares_alike(
    section.ticks,
    2 * section.tempo.units * section.start.remainder(),
    section.start.denominator(),
    section.tempo.units,
  )
  scaling_keeps_order(section.start.remainder(), section.start.denominator(), section.tempo.units)
  scaling_keeps_order(section.start.whole, slice, section.tempo.units)
  prove 0 <= section.ticks < 2 * section.tempo.units
}

proof fn beat_is_nearest(grid: Grid, frame: Int, number: Int, beat: Int, error: Int) {
  spec (rate, cue) = (grid.rate, grid.cue)
  spec slice = slice_of(rate, cue, frame)
  spec half_beat = 200 * 6000 * rate.frames

  require 0 <= number < grid.sections.size

  spec section = grid.sections[number]

  require number == 0 or section.start.whole < slice
  require number == grid.sections.size - 1 or slice <= grid.sections[number + 1].start.whole
  require section.beat <= beat <= (cue.last_beat else beat),
    error == section.error(rate, slice, beat)
  require beat == section.beat or error >= -half_beat
  require cue.last_beat == beat or error < half_beat

  claim beats.beats_its_neighbors(rate, cue, frame, beat)
  claim stands_for(error, 400 * beats.gap(rate, cue, frame, beat), cue.share_at(section.tempo))
  claim beats.one_frame(rate, cue)
    == rate.seconds * section.tempo.units * cue.share_at(section.tempo)

  share = cue.share_at(section.tempo)
  prove section.is_number(number, rate, cue)
  section_divides_scale(cue, number)
  if number < cue.changes.size {
    next = grid.sections[number + 1]
    prove next.is_number(number + 1, rate, cue)
    begins_before(rate, cue, number + 1, next, frame)
    error_stands_for_gap(rate, cue, number, section, frame, next.beat)
    compares_alike(
      section.error(rate, slice, next.beat),
      400 * beats.gap(rate, cue, frame, next.beat),
      share,
      0,
    )
    scaling_keeps_order(next.beat, beat, rate.frames)
    prove beat <= next.beat
  }

  prove cue.spans(number, beat)
  error_stands_for_gap(rate, cue, number, section, frame, beat)
  beats.section_is_even(rate, cue, number, beat)
  beats.beats_are_in_order(rate, cue, beat, beat + 1)
  if beat > section.beat {
    beats.section_is_even(rate, cue, number, beat - 1)
    compares_alike(error, 400 * beats.gap(rate, cue, frame, beat), share, -100 * 6000 * rate.frames)
  } else if number > 0 {
    begins_before(rate, cue, number, section, frame)
    beats.beats_are_in_order(rate, cue, beat - 1, beat)
  }

  prove beat == 0 or beats.gap(rate, cue, frame, beat - 1) + beats.gap(rate, cue, frame, beat) >= 0
  if cue.spans(number, beat + 1) {
    beats.section_is_even(rate, cue, number, beat + 1)
    compares_alike(error, 400 * beats.gap(rate, cue, frame, beat), share, 100 * 6000 * rate.frames)
  }
}

// ## How far it is

spec fn is_measured(landing: Landing, error: Int, per_hundredth: Int, tolerance: Int) -> Bool {
  shown = landing.offset.units.abs()
  is_rounded = -per_hundredth < 2 * (shown * per_hundredth - error.abs()) <= per_hundredth
  landing.is_hit == (error.abs() <= tolerance * 100 * per_hundredth)
    and landing.is_hit == (shown <= tolerance * 100)
    and (landing.offset <= 0 or error > 0)
    and (landing.offset >= 0 or error < 0)
    and (is_rounded or (shown == tolerance * 100 + 1 and error.abs() < shown * per_hundredth))
}

// `quarter` is the ticks in a quarter of a hundredth of a frame.
proof fn measure_is_true(
  landing: Landing,
  error: Int,
  quarter: Int,
  tolerance: Int,
  gap: Int,
  share: Int,
) {
  require quarter > 0, tolerance >= 0, stands_for(error, 400 * gap, share)
  require is_measured(landing, error, 4 * quarter, tolerance)
  claim landing.measures(gap, quarter * share, tolerance)

  units = landing.offset.units
  compares_alike(error, 400 * gap, share, 0)
  compares_alike(error, 400 * gap, share, 200 * tolerance * quarter)
  compares_alike(error, 400 * gap, share, -200 * tolerance * quarter)
  compares_alike(error, 400 * gap, share, (2 * units - 1) * quarter)
  compares_alike(error, 400 * gap, share, 2 * units * quarter)
  compares_alike(error, 400 * gap, share, (2 * units + 1) * quarter)
  mul_nonnegative(tolerance, quarter)
  prove landing.is_hit == (gap.abs() <= tolerance * quarter * share)
  cases units < 0, units == 0
}

// ## The tempo of a bend

spec fn is_at_least(hundredths: Int, start: Exact, slice: Int, length: Int) -> Bool {
  (2 * hundredths - 1) * (slice * start.denominator() - start.numerator())
    <= 2 * length * start.denominator()
}

proof fn order_is_alike(a: Int, a_scale: Int, b: Int, b_scale: Int, factor: Int, limit: Int) {
  require a_scale > 0, b_scale > 0, a * b_scale == b * a_scale
  claim (factor * a <= limit * a_scale) == (factor * b <= limit * b_scale)

  multiply_both_sides(a * b_scale, b * a_scale, factor)
  beats.is_at_most_in_both(factor * a, a_scale, factor * b, b_scale, limit)
}

proof fn rounding_is_true(
  rate: FrameRate,
  cue: Cue,
  from: Int,
  count: Int,
  frame: Int,
  start: Exact,
  hundredths: Int,
) {
  require is_time_of(start, rate, cue, from)

  spec (slice, length) = (slice_of(rate, cue, frame), count * 200 * 6000 * rate.frames)
  claim is_at_least(hundredths, start, slice, length)
    == ((2 * hundredths - 1) * beats.gap(rate, cue, frame, from)
      <= 2 * count * 6000 * rate.frames * cue.scale())

  order_is_alike(
    slice * start.denominator() - start.numerator(),
    start.denominator(),
    200 * beats.gap(rate, cue, frame, from),
    cue.scale(),
    2 * hundredths - 1,
    2 * length,
  )
}
