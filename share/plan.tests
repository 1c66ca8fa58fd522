import ./shots { shot }

pub fn mark(label: Str, shot_id: Str, frame: Int, is_must_hit: Bool = false) -> Mark {
  Mark { id: label, spotting: Spotting { label, shot_id, original_frame: frame, is_must_hit } }
}

// A beat is 12 frames. The moments are at 24, 49, 72 and 90, so all but the last are hits.
pub fn sample() -> Plan {
  Plan {
    rate: :fps_24,
    shots: [shot("hall", 50), shot("door", 50)],
    marks: [
      mark("step", "hall", 24), mark("look", "hall", 49), mark("slam", "door", 22),
      mark("gasp", "door", 40),
    ],
    cue: Cue { tempo: 120, tolerance: 1 },
  }
}

// The moments are at 48, 141 and 201. At 120, Key is on a beat, and the others are 3 before theirs.
pub fn stairs(cue: Cue = Cue {}, hall_trim: Int = 0) -> Plan {
  Plan {
    rate: :fps_24,
    shots: [shot("Hall", 100, tail: hall_trim), shot("Door", 100), shot("Stairs", 200)],
    marks: [mark("Key", "Hall", 48), mark("Slam", "Door", 41, true), mark("Bulb", "Stairs", 1)],
    cue,
  }
}

pub fn labels(marks: [Mark]) -> List<Text> { marks.map(it => it.spotting.label) }

test "a trim loses the hit that it cuts out and the one that it shifts, and may gain another" {
  trimmed = Plan { ..sample(), shots: [shot("hall", 50, tail: 6), shot("door", 50)] }
  expect labels(lost_hits(sample(), trimmed)) == ["look", "slam"]
  expect labels(lost_hits(trimmed, sample())) == ["gasp"]
  expect trimmed.targets().map(it => it.frame) == [24, 66, 84]
}

test "a trim of one whole beat keeps the hits that follow it" {
  trimmed = Plan { ..sample(), shots: [shot("hall", 50), shot("door", 50, head: 12)] }
  expect lost_hits(sample(), trimmed).is_empty()
}

test "a moment that's moved off its beat is lost, and one that's moved onto a beat is gained" {
  var moved = sample()
  moved.marks[2].spotting.original_frame = 26
  moved.marks[3].spotting.original_frame = 46
  expect labels(lost_hits(sample(), moved)) == ["slam"]
  expect labels(lost_hits(moved, sample())) == ["gasp"]
}

test "nothing is a hit before there's music" {
  silent = Plan { ..sample(), cue: none }
  expect not silent.marks.any(it => silent.is_hit(it))
}
