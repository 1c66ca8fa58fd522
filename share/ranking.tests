import ./beats { slowing }
import ./plan { stairs }

fn targets_at(frames: [Int]) -> List<Target> {
  frames.map(frame => Target { frame, is_must_hit: false })
}

fn best(cue: Cue, targets: [Target], count: Size) -> List<Int> {
  rank(:fps_24, cue, targets)[..count].map(row => Int(row.tempo))
}

// A beat is 16 frames at 90, 15 at 96, and 12 at 120.
const exact = Cue { tolerance: 0, slowest: 90, fastest: 120 }

test "the tempo with the most hits comes first, and both ends of the range are tried" {
  expect best(exact, targets_at([12, 24, 36, 16, 32, 15]), 3) == [120, 90, 96]
}

test "one must-hit outranks any number of other hits" {
  targets = targets_at([12, 24, 36]) + [Target { frame: 15, is_must_hit: true }]
  expect best(exact, targets, 2) == [96, 120]
}

test "of two tempos with as many hits, the tighter comes first" {
  // Frame 12 is 0.10 before the second beat at 119, and 0.20 before it at 118.
  rows = rank(:fps_24, Cue { tolerance: 1, slowest: 118, fastest: 120 }, targets_at([12]))
  expect rows.map(row => "{row.tempo} {row.score.average_error}")
    == ["120 0.00", "119 0.10", "118 0.20"]
}

test "a miss doesn't count toward the average error" {
  expect score(:fps_24, Cue {}, targets_at([13, 22, 30]))
    == Score { must_hits: 0, hits: 2, average_error: 1.5 }
}

test "with nothing to hit, the slowest comes first" { expect best(exact, [], 2) == [90, 91] }

test "a section's row is what the whole scene scores with only that tempo replaced" {
  targets = stairs().targets()
  second = rank(:fps_24, Cue { ..slowing(), slowest: 94, fastest: 98 }, targets, section: 8)
  expect second.map(row => "{row.tempo} {row.score.hits} {row.score.average_error}")
    == ["96 3 0.00", "97 3 0.51", "95 3 0.53", "98 2 0.46", "94 2 0.48"]
  first = rank(:fps_24, Cue { ..slowing(), slowest: 118, fastest: 124 }, targets)
  expect first.map(row => "{row.tempo} {row.score.hits}")
    == ["120 3", "121 3", "119 3", "122 3", "118 3", "123 1", "124 1"]
}
