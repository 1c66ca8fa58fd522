// What the screen says of each moment. The hit list and the timeline both draw these.
import fields
import ../../share/beats { Cue, Hundredths, tempo_text }
import ../../share/grid { Grid }
import ../../share/plan { Mark, Plan }
import ../../share/shots

pub table Verdict | label: Str {
  hit             | "Hit"
  miss            | "Miss"
  lost            | "Lost"
  trimmed         | "Trimmed away"
  unscored        | "No music yet"
}

// `frame` is in the scene, and `shot_frame` in the untrimmed shot. `drawn_at` is the same as
// `frame`, or else the cut that took it.
pub data Reading {
  key id: Text,
  number: Int,
  label: Text,
  is_must_hit: Bool,
  shot: Text,
  shot_frame: Int,
  frame: Int?,
  drawn_at: Int,
  beat: Int?,
  offset: Hundredths?,
  verdict: Verdict,
}

pub Reading is fields.Fields

// Gives them in the order of the picture. One that's trimmed away keeps its place and its number.
pub fn read_marks(plan: Plan, lost_ids: [Text]) -> List<Reading> {
  claim result.size == plan.marks.size
  claim every mark in plan.marks {
    result.any(reading => {
      reading.id == mark.id
        and (reading.verdict == :hit) == plan.is_hit(mark)
        and (reading.verdict == :trimmed) == (plan.frame_of(mark) is none)
    })
  }

  in_order = plan.marks.sorted_by(mark => {
    (
      shots.index_of(plan.shots, mark.spotting.shot_id) else plan.shots.size,
      mark.spotting.original_frame,
    )
  })

  grid = plan.grid()
  List.filled_by(
    in_order.size,
    i => read_mark(plan, grid, in_order[i], i + 1, lost_ids.has(in_order[i].id)),
  )
}

fn read_mark(plan: Plan, grid: Grid?, mark: Mark, number: Int, was_lost: Bool) -> Reading {
  proved require grid == plan.grid()
  claim result.frame == plan.frame_of(mark) and result.offset == plan.landing_of(mark)?.offset
  claim (result.verdict == :trimmed) == (plan.frame_of(mark) is none)
  claim (result.verdict == :hit) == plan.is_hit(mark)

  (frame, landing) = (plan.frame_of(mark), plan.landing_on(grid, mark))
  shot = plan.shot(mark.spotting.shot_id) else panic("a moment's shot is never deleted")
  Reading {
    id: mark.id,
    number,
    label: mark.spotting.label,
    is_must_hit: mark.spotting.is_must_hit,
    shot: shot.footage.name,
    shot_frame: shot.number_of(mark.spotting.original_frame),
    frame,
    drawn_at: frame else nearest_cut(plan, mark),
    beat: landing?.beat,
    offset: landing?.offset,
    verdict: verdict(frame is not none, landing is not none, landing?.is_hit == true, was_lost),
  }
}

fn nearest_cut(plan: Plan, mark: Mark) -> Int {
  index = shots.index_of(plan.shots, mark.spotting.shot_id) else return plan.length()
  is_in_head = mark.spotting.original_frame < plan.shots[index].first_shown()
  shots.total_length(plan.shots[..if is_in_head { index } else { index + 1 }])
}

table verdict(is_in_cut: Bool, has_music: Bool, is_hit: Bool, was_lost: Bool) -> Verdict {
  false | _     | _     | _     => :trimmed
  true  | false | _     | _     => :unscored
  true  | true  | true  | _     => :hit
  true  | true  | false | true  => :lost
  true  | true  | false | false => :miss
}

// For the app's own words, which begin with an ASCII letter.
pub fn capitalized(words: Str) -> Text { "{words[..1].upper_ascii()}{words[1..]}" }

// Gives the slowest and the fastest, if there's more than one.
pub fn tempos_text(cue: Cue) -> Text {
  var slowest = cue.tempo, fastest = cue.tempo
  for change in cue.changes {
    slowest = min(slowest, change.tempo)
    fastest = max(fastest, change.tempo)
  }

  if slowest == fastest { return "{tempo_text(slowest)} BPM" }
  "{tempo_text(slowest)} to {tempo_text(fastest)} BPM"
}

pub fn offset_text(offset: Hundredths) -> Text {
  claim if offset < 0 { result.ends_with(" before") }
  claim if offset > 0 { result.ends_with(" after") }

  if offset == 0 { return "On the beat" }
  if offset < 0 { "{offset.abs()} before" } else { "{offset} after" }
}
