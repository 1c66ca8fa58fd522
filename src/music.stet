// The composer's part.
import calls { Edit }
import server/backend { Tx }
import server/private_rows { Private }
import ../share/beats { Cue, tempo_text }
import ../share/plan { Plan }
import ./access
import ./history
import ./scenes { SceneId }
import ./state { State }

// A scene with no music yet is edited from the default cue.
// allow(mass-assignment): every field of a cue is the composer's to set.
export mutation set(edit db: State, edit tx: Tx, at: SceneId, change: Edit<Cue>) -> Cue {
  claim if succeeds {
    result == change.over((old db).saved_cue(at.key()) else Cue {})
      and db.saved_cue(at.key()) == result
      and db.cues.differs_only_at((old db).cues, at.key())
  }

  plan = access.plan(db, access.writer_of(db, tx, at.film_id, :composer), at.scene_id)
  cue = change.over(plan.cue else Cue {})
  history.record(edit db, edit tx, at, Plan { ..plan, cue }, describe(plan.cue, cue))
  db.cues.put(at.key(), Private(at.film_id, cue))
  cue
}

fn describe(was: Cue?, now: Cue) -> Text {
  before: Cue = was else Cue {}
  var deeds = List<Text>()
  if was?.timing() != now.timing() { deeds.push(describe_timing(now)) }
  if before.beats_per_bar != now.beats_per_bar {
    deeds.push("set the meter to {now.beats_per_bar.with_noun("beat", "beats")} in a bar")
  }

  if (before.slowest, before.fastest) != (now.slowest, now.fastest) {
    deeds.push("set the tempos to rank from {now.slowest} to {now.fastest} BPM")
  }

  deeds += describe_changes(before, now)
  if describe_end(before, now) is some(deed) { deeds.push(deed) }
  deeds.join("; ")
}

fn describe_timing(cue: Cue) -> Text {
  (tempo, tolerance) = (tempo_text(cue.tempo), cue.tolerance.with_noun("frame", "frames"))
  if cue.changes.is_empty() {
    return "set the music to {tempo} BPM from frame {cue.start}, within {tolerance}"
  }

  "set the music to begin at {tempo} BPM from frame {cue.start}, within {tolerance}"
}

// These are in the music's order, and count its bars by the new meter.
fn describe_changes(was: Cue, now: Cue) -> List<Text> {
  touched = Set.of((was.changes + now.changes).map(change => change.beat).sorted())
  var deeds = List<Text>()
  for beat in touched {
    place = now.place_text(beat)
    (from, to) = (tempo_text(was.tempo_after(beat)), tempo_text(now.tempo_after(beat)))
    if was.change_at(beat) is none {
      deeds.push("added a change to {to} BPM at {place}")
    } else if now.change_at(beat) is none {
      deeds.push("removed the change to {from} BPM at {place}")
    } else if from != to {
      deeds.push("altered the change at {place} from {from} to {to} BPM")
    }
  }

  deeds
}

fn describe_end(was: Cue, now: Cue) -> Text? {
  match (was.last_beat, now.last_beat) {
    (none, some(to)) => "ended the music at {now.place_text(to)}"
    (some(from), none) => "removed the end at {now.place_text(from)}"
    (some(from), some(to)) if from != to =>
      "moved the end from {now.place_text(from)} to {now.place_text(to)}"
    else => none
  }
}
