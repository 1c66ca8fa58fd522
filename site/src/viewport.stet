// The stretch of a scene that the timeline shows, and where things go in it.
import ../../share/beats
import ../../share/beats { Cue }
import ../../share/frames { FrameRate }
import ../../share/grid { Grid }

pub data Viewport { first: Int, length: Int } where length > 0

// The zoom slider goes from 0 to this, whatever the scene's length.
pub const zoom_steps = 1000

const least_length = 12

// The part from `low` to `high` steps of the frames from `first` to `last`.
pub fn zoomed(first: Int, last: Int, low: Int, high: Int) -> Viewport {
  length = last - first
  Viewport {
    first: first + length * low / zoom_steps,
    length: max(length * (high - low) / zoom_steps, least_length),
  }
}

pub fn Viewport.last(self) -> Int { @first + @length }

// How far across a frame is, as a percentage.
pub fn Viewport.x(self, frame: F64) -> F64 { (frame - F64(@first)) * 100.0 / F64(@length) }

pub fn Viewport.width(self, frames: F64) -> F64 { frames * 100.0 / F64(@length) }

// The frame that's drawn at `share` of the way across, from 0 to 1.
pub fn Viewport.frame_at(self, share: F64) -> Int {
  @first + (share * F64(@length)).floor().to_int_clamped(0, @length)
}

// The frames to label with a time. There are at most eight, a round time apart.
pub fn Viewport.ticks(self, rate: FrameRate) -> List<Int> {
  steps = [2, 5] + [1, 2, 5, 10, 15, 30, 60, 120, 300, 600].map(seconds => seconds * rate.base())
  step = steps.first_where(frames => @length <= frames * 8) else @length
  first = @first.ceil_div(step)
  List.filled_by(@last().ceil_div(step) - first, i => (first + i) * step)
}

// `index` counts from the music's first beat, which is 0.
pub data Beat { key index: Int, frame: F64 }

// Every `stride`th beat that's in view.
pub fn Viewport.beats(self, rate: FrameRate, cue: Cue, stride: Int = 1) -> List<Beat> {
  grid = Grid(rate, cue)
  var index = (grid.beats_to(@first) / F64(stride)).floor().to_int_clamped(0, 1 << 40) * stride
  var found = List<Beat>()
  loop {
    frame = grid.frame_of(index)
    if frame > F64(@last()) or not cue.has_beat(index) { return found }
    if frame >= F64(@first) { found.push(Beat { index, frame }) }
    index += stride
  }
}

// The fewest beats to step by, in whole bars, for at most `limit` of them to be in view.
pub fn Viewport.bar_stride(self, rate: FrameRate, cue: Cue, limit: Int) -> Int {
  count = @beat_count(rate, cue)
  var stride: Int = cue.beats_per_bar
  while count > F64(stride * limit) { stride *= 2 }
  stride
}

// How many beats would fill the view, at the fastest tempo that's in it.
pub fn Viewport.beat_count(self, rate: FrameRate, cue: Cue) -> F64 {
  grid = Grid(rate, cue)
  (from, to) = (grid.beats_to(@first), grid.beats_to(@last()))
  var fastest = cue.tempo_after(from.floor().to_int_clamped(0, 1 << 40))
  for change in cue.changes {
    if from < F64(change.beat) < to { fastest = max(fastest, change.tempo) }
  }

  F64(@length) / beats.frames_per_beat(rate, fastest)
}

// Where a moment's label goes. `room` is the width that it may take, as a percentage.
pub data LabelPlace { x: F64, row: Int, room: F64, points_left: Bool }

const label_rows = 3
const edge_room = 15.0

// Neighbors take turns in the rows, and each label stops short of the next one in its row. `xs` is
// in order.
pub fn label_places(xs: [F64]) -> List<LabelPlace> {
  List.filled_by(xs.size, i => {
    (x, row) = (xs[i], i % label_rows)
    if x > 100.0 - edge_room {
      previous = if i >= label_rows { xs[i - label_rows] } else { 0.0 }
      return LabelPlace { x, row, room: min(edge_room, x - previous), points_left: true }
    }

    next = xs.get(i + label_rows)
      else return LabelPlace { x, row, room: 100.0 - x, points_left: false }
    stop = if next > 100.0 - edge_room { next - edge_room } else { next }
    LabelPlace { x, row, room: max(stop - x, 0.0), points_left: false }
  })
}
