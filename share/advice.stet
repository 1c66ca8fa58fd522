// Small changes that would do better than the one that's being tried.
import ./beats
import ./beats { Cue, SceneFrame }
import ./frames { FrameRate }
import ./plan { lost_hits, Plan, Target }
import ./ranking
import ./shots { Footage, Shot }

pub type End = start | end

pub fn trim_at(footage: Footage, end: End) -> Int {
  if end == :start { footage.head } else { footage.tail }
}

// Gives one end another trim. Returns none if that wouldn't leave a frame.
fn retrimmed(footage: Footage, end: End, frames: Int) -> Footage? {
  (head, tail) = if end == :start {
    (frames, Int(footage.tail))
  } else {
    (Int(footage.head), frames)
  }

  if frames < 0 or head + tail >= footage.length { return none }
  Footage { ..footage, head, tail }
}

// Beyond this many frames, it's no longer the edit that the editor had in mind.
const trim_reach = 36

spec fn loses_no_hit(plan: Plan, trimmed: Shot) -> Bool {
  every mark in plan.marks {
    if plan.is_hit(mark) { plan.with_shot(trimmed).is_hit(mark) }
  }
}

// The nearest trims to `wanted`, one smaller and one larger, that lose no hit. Showing the same
// pictures as the shot does now doesn't count.
pub fn safe_trims(plan: Plan, shot: Shot, wanted: Shot, end: End) -> List<Footage> {
  claim every footage in result { loses_no_hit(plan, Shot { ..wanted, footage }) }

  [-1, 1].filter_map(direction => nearest_safe_trim(plan, shot, wanted, end, direction))
}

fn nearest_safe_trim(plan: Plan, shot: Shot, wanted: Shot, end: End, direction: Int) -> Footage? {
  claim if result is some(footage) { loses_no_hit(plan, Shot { ..wanted, footage }) }

  for distance in 1..=trim_reach {
    footage =
      try retrimmed(wanted.footage, end, trim_at(wanted.footage, end) + direction * distance)
    tried = Shot { ..wanted, footage }
    if (tried.first_shown(), tried.kept()) == (shot.first_shown(), shot.kept()) { return none }
    if lost_hits(plan, plan.with_shot(tried)).is_empty() { return footage }
  }

  none
}

// The same music with the best start that's within half a beat, if that catches more.
pub fn better_start(rate: FrameRate, cue: Cue, targets: [Target]) -> Cue? {
  reach = (beats.frames_per_beat(rate, cue.tempo) / 2.0).ceil().to_int_clamped(0, 100)
  shifted = List
    .filled_by(2 * reach + 1, i => cue.start + i - reach)
    .filter_map(start => Cue { ..cue, start: try SceneFrame.of(start) })
  best = try shifted.min_by(other => {
    score = ranking.score(rate, other, targets)
    (-score.must_hits, -score.hits, score.average_error.units, (other.start - cue.start).abs())
  })

  is_better =
    ranking.score(rate, best, targets).catches_more_than(ranking.score(rate, cue, targets))
  if is_better { best } else { none }
}
