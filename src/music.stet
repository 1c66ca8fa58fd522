// The composer's part.
import calls { Edit }
import server/backend { Tx }
import server/private_rows { Private }
import ../share/beats { Cue }
import ./access
import ./scenes { SceneId }
import ./state { State }

// A scene with no music yet is edited from the default cue.
// allow(mass-assignment): every field of a cue is the composer's to set.
export mutation set(edit db: State, edit tx: Tx, at: SceneId, change: Edit<Cue>) -> Cue {
  plan = access.plan(db, access.writer_of(db, tx, at.film_id, :composer), at.scene_id)
  cue = change.over(plan.cue else Cue {})
  db.cues.put(at.key(), Private(at.film_id, cue))
  cue
}
