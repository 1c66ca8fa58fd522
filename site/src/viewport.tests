import ../../share/beats { slowing, TempoChange }

test "only the beats in view are drawn, and none before the music starts" {
  shown = Viewport { first: 30, length: 40 }
  expect shown.beats(:fps_24, Cue { start: -2 }).map(it => it.frame) == [34.0, 46.0, 58.0, 70.0]
  expect shown.beats(:fps_24, Cue { start: 55 }).map(it => it.index) == [0, 1]
  expect shown.beats(:fps_24, Cue {}, 4).map(it => it.index) == [4]
}

test "the longest scene at the fastest tempo draws only as many bars as it's allowed" {
  (whole, cue) = (Viewport { first: 0, length: 30_000_000 }, Cue { tempo: 300 })
  expect whole.beats(:fps_24, cue, whole.bar_stride(:fps_24, cue, 100)).size <= 101
}

test "the beats follow a change, and stop at the end" {
  (shown, cue) = (Viewport { first: 80, length: 200 }, Cue { ..slowing(), last_beat: 11 })
  expect shown.beats(:fps_24, cue).map(it => it.frame) == [84.0, 96.0, 111.0, 126.0, 141.0]
  expect Viewport { first: 142, length: 200 }.beats(:fps_24, cue).is_empty()
}

test "a fast section thins the beats out only while it's in view" {
  cue = Cue { tempo: 20, changes: [TempoChange { beat: 100, tempo: 300 }] }
  expect Viewport { first: 0, length: 7200 }.bar_stride(:fps_24, cue, 100) == 4
  whole = Viewport { first: 0, length: 30_000_000 }
  expect whole.beats(:fps_24, cue, whole.bar_stride(:fps_24, cue, 100)).size <= 101
}

expect Viewport { first: -30, length: 240 }.ticks(:fps_24) == [0, 48, 96, 144, 192]
expect zoomed(-40, 360, 250, 750) == Viewport { first: 60, length: 200 }
expect zoomed(0, 0, 0, zoom_steps).length > 0

test "a label stops before the next one in its row, even one that points back at it" {
  expect label_places([10.0, 11.0, 12.0, 30.0, 95.0]).map(it => it.room)
    == [20.0, 69.0, 88.0, 70.0, 15.0]
}
