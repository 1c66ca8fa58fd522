// Which hits are flagged as lost to the cut. The editor's change flags each hit that it loses, and
// the flag stays until the hit is won back, or the director or the composer answers it.
import ../share/beats { Cue }
import ../share/parts { Part }
import ../share/plan { lost_hits, Plan }
import ./state { Loss }

// Whether a change can only clear a flag by winning its hit back. It leaves the moments alone, and
// - leaves the music alone too, as the editor's changes do, or
// - touches a tempo change or the end, whatever else is in it, or
// - alters the first tempo of music that has either.
spec fn answers_no_flag(before: Plan, after: Plan) -> Bool {
  after.marks == before.marks
    and (after.cue == before.cue
      or ((before.cue, after.cue) is (some(was), some(now))
        and (was.changes != now.changes
          or was.last_beat != now.last_beat
          or (was.tempo != now.tempo and (was.changes.size > 0 or was.last_beat is not none)))))
}

// The flags that there are once this part has changed the plan from `before` to `after`.
pub fn flagged(earlier: [Loss], before: Plan, after: Plan, part: Part, cause: Str) -> List<Loss> {
  // Each hit that the editor loses is flagged, and nothing else is newly flagged.
  claim if part == :editor {
    every mark in lost_hits(before, after) { result.has(Loss { mark_id: mark.id, cause }) }
  }

  claim every loss in result {
    earlier.has(loss)
      or (part == :editor and lost_hits(before, after).any(mark => mark.id == loss.mark_id))
  }

  // A hit is never flagged, and nor is a moment that has been deleted.
  claim every loss in result {
    after.marks.any(mark => mark.id == loss.mark_id and not after.is_hit(mark))
  }

  // A flag that nobody has answered stays for as long as its moment isn't a hit.
  claim if answers_no_flag(before, after) {
    every loss in earlier {
      if after.mark(loss.mark_id) is some(mark) and not after.is_hit(mark) { result.has(loss) }
    }
  }

  standing = earlier.filter(loss => not is_cleared(loss, before, after))
  if part != :editor { return standing }
  standing + lost_hits(before, after).map(mark => Loss { mark_id: mark.id, cause })
}

// A flag is cleared when its moment is deleted or moved, the music is retimed, or it's a hit again.
fn is_cleared(loss: Loss, before: Plan, after: Plan) -> Bool {
  (some(was), some(now)) = (before.mark(loss.mark_id), after.mark(loss.mark_id)) else return true
  not now.spotting.is_same_place(was.spotting)
    or is_retimed(before.cue, after.cue)
    or after.is_hit(now)
}

// Whether the composer has answered every flag at once, with a new start, tempo or tolerance.
fn is_retimed(before: Cue?, after: Cue?) -> Bool {
  (some(was), some(now)) = (before, after) else return before != after

  // A composer who touches a change or the end is working through the flags one at a time.
  if now.changes != was.changes or now.last_beat != was.last_beat { return false }

  // Where the music has either, its first tempo counts as one of its changes.
  if now.tempo != was.tempo { return now.changes.is_empty() and now.last_beat is none }
  now.start != was.start or now.tolerance != was.tolerance
}
