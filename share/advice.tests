import ./beats { slowing }
import ./plan { sample, stairs }

fn safe_heads(head: Int) -> List<Int> {
  door = copy sample().shots[1]
  safe_trims(sample(), door, trimmed_by(door, :start, head), :start).map(it => Int(it.head))
}

// The slam is right on a beat, 22 frames into the door, and a beat is 12 frames.
test "the nearest safe trims are those that keep the slam within a frame of a beat" {
  expect safe_heads(6) == [1, 11]
  expect safe_heads(15) == [13]
}

test "with frames being added, the safe trims stop short of taking them all off again" {
  door = copy sample().shots[1]
  wanted = [6, 1].map(added => door.with_trim(shots.Trim { ..door.trim(), add_to_start: added }))
  expect safe_trims(sample(), door, wanted[0], :start).map(it => Int(it.head)) == [5]
  expect safe_trims(sample(), door, wanted[1], :start).is_empty()
}

test "no trim is safe once it has to cut a hit out" {
  hall = copy sample().shots[0]
  expect safe_trims(sample(), hall, trimmed_by(hall, :end, 6), :end).is_empty()
}

test "a better start is the one that centers the hits, and is only offered if it catches more" {
  targets = [16, 29, 42].map(frame => Target { frame, is_must_hit: false })
  expect better_start(:fps_24, Cue {}, targets)?.start == 5
  expect better_start(:fps_24, Cue { start: 4 }, targets) is none
  expect better_start(:fps_24, Cue { start: -100_000 }, []) is none
}

test "suggested trims and starts follow a change and the end" {
  scene = stairs(slowing())
  hall = copy scene.shots[0]

  // After the change a beat is 15 frames, and not 12.
  expect safe_trims(scene, hall, trimmed_by(hall, :end, 5), :end).map(it => Int(it.tail)) == [2, 13]
  late = Cue { ..slowing(), start: 4 }
  expect better_start(:fps_24, late, scene.targets())?.start == 0
  expect better_start(:fps_24, Cue { ..late, last_beat: 9 }, scene.targets()[1..]) is none
}

type Trim = Int where 1 <= it <= 49

test "the trims that are offered are the nearest safe one on each side, within 36 frames" (
  frames: Trim,
  end: End,
  is_first_shot: Bool,
  tempo: beats.WholeTempo,
) {
  scene = Plan { ..sample(), cue: ranking.at_tempo(Cue {}, tempo) }
  shot = copy scene.shots[if is_first_shot { 0 } else { 1 }]
  safe = List.filled_by(49, i => i + 1).filter(other => {
    trimmed = scene.with_shot(trimmed_by(shot, end, other))
    (other - frames).abs() <= 36 and lost_hits(scene, trimmed).is_empty()
  })

  nearest = [safe.last_where(other => other < frames), safe.first_where(other => other > frames)]
  expect safe_trims(scene, shot, trimmed_by(shot, end, frames), end)
    == nearest.filter_map(other => some(trimmed_by(shot, end, try other).footage))
}

fn trimmed_by(shot: Shot, end: End, frames: Int) -> Shot {
  var trim = shot.trim()
  if end == :start { trim.head = frames } else { trim.tail = frames }
  shot.with_trim(trim)
}
