// The editor's part. Nothing here touches a moment, which follows its shot by that shot's id.
import calls { Edit, Seen }
import server/backend { Tx }
import server/private_rows { Private }
import ../share/plan { lost_hits, names_of, Plan }
import ../share/shots
import ../share/shots { Footage, max_shots, Shot, Trim }
import ./access
import ./history
import ./row_rules { are_in_shots }
import ./scenes { SceneId }
import ./state { State }
import ./wording

spec fn may_cut(db: State, tx: Tx, at: SceneId) -> Bool {
  db.part_of(at.film_id, tx.user_id) == :editor and db.saved_scene(at.key()) is not none
}

// Whether each hit that this cut would lose, in place of the saved one, is among those ids.
spec fn is_warned_of(db: State, at: SceneId, cut: [Shot], warned_of: [Text]) -> Bool {
  film = db.films.row(at.film_id) else return false
  saved = Plan {
    rate: film.rate,
    shots: db.saved_shots(at.key()),
    marks: db.saved_marks(at.key()),
    cue: db.saved_cue(at.key()),
  }

  every mark in lost_hits(saved, Plan { ..saved, shots: cut }) { warned_of.has(mark.id) }
}

fn open(db: State, tx: Tx, at: SceneId) -> Plan {
  access.plan(db, access.writer_of(db, tx, at.film_id, :editor), at.scene_id)
}

fn save(edit db: State, edit tx: Tx, at: SceneId, plan: Plan, summary: Str) {
  // This shortens the proof that each change adds a line to the history.
  claim if succeeds and not (old db).saved_shots(at.key()).is_empty() {
    db.history.count_under(at.key()) > (old db).history.count_under(at.key())
      or identical(db.cuts.row(at.key()), (old db).cuts.row(at.key()))
  }

  history.record(edit db, edit tx, at, plan, summary)
  db.cuts.put(at.key(), Private(at.film_id, plan.shots))
}

fn find(plan: Plan, id: Str) -> Size {
  shots.index_of(plan.shots, id) else fail calls.not_found("That shot has been deleted.")
}

// The music or the moments may have changed since the editor's screen worked out what's lost.
fn check_warned(db: State, tx: Tx, at: SceneId, cut: [Shot], warned_of: [Text]) {
  claim succeeds == (may_cut(db, tx, at) and is_warned_of(db, at, cut, warned_of))

  saved = open(db, tx, at)
  unshown =
    lost_hits(saved, Plan { ..saved, shots: cut }).filter(mark => not warned_of.has(mark.id))
  if unshown.is_empty() { return }
  prove lost_hits(saved, Plan { ..saved, shots: cut }).has(unshown[0])
    and not warned_of.has(unshown[0].id)
  fail calls.invalid(
    "That wasn't saved, because it would now lose {names_of(unshown)}. You can still go ahead."
  )
}

// Adds them at the end of the scene.
export mutation add(edit db: State, edit tx: Tx, at: SceneId, added: List<Footage>) {
  spec was = (old db).saved_shots(at.key())
  claim if succeeds { db.cuts.differs_only_at((old db).cuts, at.key()) }
  claim succeeds == (may_cut(old db, old tx, at) and 0 < added.size <= max_shots - was.size)
  claim if succeeds {
    now = db.saved_shots(at.key())
    now.size == was.size + added.size and now[..was.size] == was and every i, footage in added {
      now[was.size + i].footage == footage and not now[was.size + i].is_dropped
    }
  }

  var plan = open(db, tx, at)
  if added.is_empty() { fail calls.invalid("Enter at least one shot.") }
  if plan.shots.size + added.size > max_shots {
    fail calls.invalid("A scene can have at most {max_shots} shots.")
  }

  for done, footage in added {
    invariant every i in 0..done {
      plan.shots[was.size + i].footage == added[i] and not plan.shots[was.size + i].is_dropped
    }

    plan.shots.push(Shot { id: tx.new_id(), footage })
  }

  save(edit db, edit tx, at, plan, wording.shots_added(added))
}

// `warned_of` has the ids of the hits that the editor was shown it would lose.
// allow(mass-assignment): a trim's `added` is only compared.
export mutation trim(
  edit db: State,
  edit tx: Tx,
  at: SceneId,
  id: Text,
  change: Edit<Trim>,
  warned_of: List<Text>,
) -> Trim {
  // Only the shot that was named changes, and as was asked by a screen that had it as it was.
  spec was = (old db).saved_shots(at.key())
  claim if succeeds { db.cuts.differs_only_at((old db).cuts, at.key()) }
  claim if succeeds {
    shots.index_of(was, id) is some(named)
      and change.over(was[named].trim()) returns asked
      and db.saved_shots(at.key()) == was.with_item_at(named, was[named].with_trim(asked))
      and result == db.saved_shots(at.key())[named].trim()
  }

  // It loses no hit that the editor wasn't shown, and the others' changes only hold it up for that.
  claim if succeeds {
    is_warned_of(old db, at, db.saved_shots(at.key()), warned_of)
  }

  claim if may_cut(old db, old tx, at)
      and shots.index_of(was, id) is some(named)
      and change.over(was[named].trim()) returns asked
      and is_warned_of(
        old db,
        at,
        was.with_item_at(named, was[named].with_trim(asked)),
        warned_of,
      ) {
    succeeds
  }

  // Frames are added once. The same save would now be refused, whatever else was in it.
  claim if succeeds
      and shots.index_of(was, id) is some(named)
      and change.over(was[named].trim()) returns asked
      and asked.add_to_start > 0 {
    not (change.over(result) returns _)
  }

  var plan = open(db, tx, at)
  index = find(plan, id)
  prove plan.shots == was and shots.index_of(was, id) == index
  earlier = copy plan.shots[index]
  shot = earlier.with_trim(change.over(earlier.trim()))
  plan.shots[index] = shot
  prove plan.shots == was.with_item_at(index, shot)
  check_warned(db, tx, at, plan.shots, warned_of)
  save(edit db, edit tx, at, plan, wording.shot_changed(earlier, shot))
  shot.trim()
}

// Puts a shot just before `next_id`, or else last.
export mutation move(edit db: State, edit tx: Tx, at: SceneId, id: Text, next_id: Text?) {
  spec was = (old db).saved_shots(at.key())
  spec marks = (old db).saved_marks(at.key())
  claim if succeeds { db.cuts.differs_only_at((old db).cuts, at.key()) }
  claim if succeeds { shots.is_moved(was, db.saved_shots(at.key()), id, next_id) }
  claim if succeeds and are_in_shots(marks, was) { are_in_shots(marks, db.saved_shots(at.key())) }

  var plan = open(db, tx, at)
  name = copy plan.shots[find(plan, id)].footage.name
  reordered =
    shots.moved(plan.shots, id, next_id) else fail calls.not_found("That shot has been deleted.")
  if reordered == plan.shots { return }
  plan.shots = reordered
  save(edit db, edit tx, at, plan, wording.shot_moved(name))
}

// A shot that's dropped keeps its place and its moments, in case it's put back. `warned_of` is as
// for a trim, and putting a shot back needs no warning.
export mutation set_dropped(
  edit db: State,
  edit tx: Tx,
  at: SceneId,
  id: Text,
  is_dropped: Bool,
  warned_of: List<Text>,
) {
  spec was = (old db).saved_shots(at.key())
  claim if succeeds { db.cuts.differs_only_at((old db).cuts, at.key()) }
  claim succeeds
    == (may_cut(old db, old tx, at)
      and shots.index_of(was, id) is some(named)
      and (not is_dropped
        or is_warned_of(
          old db,
          at,
          was.with_item_at(named, Shot { ..was[named], is_dropped }),
          warned_of,
        )))
  claim if succeeds {
    shots.index_of(was, id) is some(named)
      and db.saved_shots(at.key()) == was.with_item_at(named, Shot { ..was[named], is_dropped })
  }

  var plan = open(db, tx, at)
  index = find(plan, id)
  plan.shots[index].is_dropped = is_dropped
  if is_dropped { check_warned(db, tx, at, plan.shots, warned_of) }
  save(edit db, edit tx, at, plan, wording.shot_dropped_or_put_back(plan.shots[index]))
}

// allow(mass-assignment): the shot that was seen is only compared.
export mutation delete(edit db: State, edit tx: Tx, at: SceneId, seen: Seen<Shot>) {
  spec was = (old db).saved_shots(at.key())
  claim if succeeds { db.cuts.differs_only_at((old db).cuts, at.key()) }
  claim if succeeds {
    shots.index_of(was, seen.value.id) is some(named)
      and db.saved_shots(at.key()) == was.without(named)
  }

  claim if succeeds {
    every mark in db.saved_marks(at.key()) { mark.spotting.shot_id != seen.value.id }
  }

  var plan = open(db, tx, at)
  shot = plan.shots.remove(find(plan, seen.value.id))
  seen.check_unchanged(shot)
  if plan.has_marks_in(shot.id) {
    fail calls.forbidden(
      "The director has marked a moment in “{shot.footage.name}”, so it can be dropped but not deleted."
    )
  }

  save(edit db, edit tx, at, plan, wording.deleted(shot.footage.name))
}
