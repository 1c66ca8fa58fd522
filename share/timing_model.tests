// Compares the timing with a plain model, which counts out each beat over a common denominator.
import big
import big { Integer }
import ./beats
import ./beats { Cue, Hundredths, Landing, Tempo, TempoChange, Tolerance }
import ./frames { FrameRate }

type Few = Int where 1 <= it <= 6

// Round tempos often put a frame right at the tolerance, or midway between two beats.
table Round | tempo: Int {
  slow      | 70
  walking   | 96
  brisk     | 120
  fast      | 140
  racing    | 180
}

type Pace = round(Round) | any_tempo(Tempo)
type Steps = List<(Few, Pace)> where it.size <= 30

// Each step is how many beats to go on for, and then the next tempo.
pub data Sketch { start: i8, first: Pace, tolerance: Tolerance, steps: Steps, ending: Few? }

fn Pace.tempo(self) -> Tempo {
  match self {
    :round(round) => Hundredths.units(round.tempo * 100)
    :any_tempo(tempo) => tempo
  }
}

pub fn Sketch.cue(self) -> Cue {
  var changes = List<TempoChange>(), beat = 0
  for (count, pace) in @steps {
    beat += count
    changes.push(TempoChange { beat, tempo: pace.tempo() })
  }

  var cue = Cue { start: @start, tempo: @first.tempo(), tolerance: @tolerance % 4, changes }
  if @ending is some(count) { cue.last_beat = beat + count }
  cue
}

// `times` has each beat's frame in the scene, multiplied by `unit`.
pub data Counted { unit: Integer, times: List<Integer> }

pub fn quotient(top: Integer, bottom: Integer) -> Integer {
  top.div_rounded(bottom, :half_up) else panic("nothing is divided by 0")
}

// Counts to the end, or else to ten beats after the last change.
pub fn count_out(rate: FrameRate, cue: Cue) -> Counted {
  var unit = Integer.from_int(rate.seconds * cue.tempo.units)
  for change in cue.changes { unit = unit.mul_int(change.tempo.units) }
  var times: List<Integer> = [unit.mul_int(cue.start)], tempo = cue.tempo
  for beat in 0..(cue.last_beat else (cue.changes.last()?.beat else 0) + 10) {
    for change in cue.changes {
      if change.beat == beat { tempo = change.tempo }
    }

    minute = unit.mul_int(60 * rate.frames * 100)
    times.push(times[beat].add(quotient(minute, Integer.from_int(rate.seconds * tempo.units))))
  }

  Counted { unit, times }
}

pub fn Counted.frame_near(self, beat: Int) -> Int {
  quotient(@times[beat], @unit).to_int() else panic("a sketch is short")
}

pub fn Counted.landing(self, frame: Int, tolerance: Int) -> Landing {
  gaps = @times.map(time => @unit.mul_int(frame).sub(time))
  var beat = 0
  for other, gap in gaps {
    if gap.abs().compare(gaps[beat].abs()) <= 0 { beat = other }
  }

  is_hit = gaps[beat].abs().compare(@unit.mul_int(tolerance)) <= 0
  var shown = quotient(gaps[beat].abs().mul_int(100), @unit).to_int() else panic("it's short")
  if not is_hit and shown == tolerance * 100 { shown += 1 }
  Landing { beat, offset: Hundredths.units(shown * gaps[beat].sign()), is_hit }
}

test "the frames around any beat land as they do when every beat is counted out" (
  rate: FrameRate,
  sketch: Sketch,
  pick: u8,
) {
  cue = sketch.cue()
  counted = count_out(rate, cue)
  middle =
    counted.frame_near(pick % (counted.times.size - if cue.last_beat is none { 4 } else { 0 }))
  for frame in middle - 10..=middle + 10 {
    expect beats.landing(rate, cue, frame) == counted.landing(frame, cue.tolerance)
  }
}
