import ./plan { sample }

fn safe_heads(head: Int) -> List<Int> {
  door = copy sample().shots[1]
  safe_trims(sample(), door, Footage { ..door.footage, head }, :start).map(it => Int(it.head))
}

// The slam is right on a beat, 22 frames into the door, and a beat is 12 frames.
test "the nearest safe trims are those that keep the slam within a frame of a beat" {
  expect safe_heads(6) == [1, 11]
  expect safe_heads(15) == [13]
}

test "no trim is safe once it has to cut a hit out" {
  hall = copy sample().shots[0]
  expect safe_trims(sample(), hall, Footage { ..hall.footage, tail: 6 }, :end).is_empty()
}

test "a better start is the one that centers the hits, and is only offered if it catches more" {
  targets = [16, 29, 42].map(frame => Target { frame, is_must_hit: false })
  expect better_start(:fps_24, Cue {}, targets)?.start == 5
  expect better_start(:fps_24, Cue { start: 4 }, targets) is none
  expect better_start(:fps_24, Cue { start: -100_000 }, []) is none
}
