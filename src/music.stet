// The composer's part.
import calls { Edit }
import server/backend { Tx }
import server/private_rows { Private }
import ../share/beats { Cue }
import ../share/plan { Plan }
import ./access
import ./history
import ./scenes { SceneId }
import ./state { State }
import ./wording

// A scene with no music yet is edited from the default cue.
// allow(mass-assignment): every field of a cue is the composer's to set.
export mutation set(edit db: State, edit tx: Tx, at: SceneId, change: Edit<Cue>) -> Cue {
  claim if succeeds {
    result == change.over((old db).saved_cue(at.key()) else Cue {})
      and db.saved_cue(at.key()) == result
      and db.cues.differs_only_at((old db).cues, at.key())
  }

  plan = access.plan(db, access.writer_of(db, tx, at.film_id, :composer), at.scene_id)
  cue = change.over(plan.cue else Cue {})
  history.record(edit db, edit tx, at, Plan { ..plan, cue }, wording.music_changed(plan.cue, cue))
  db.cues.put(at.key(), Private(at.film_id, cue))
  cue
}
