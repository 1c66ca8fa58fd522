// The editor's part. Nothing here touches a moment, which follows its shot by that shot's id.
import calls { Edit, Seen }
import server/backend { Tx }
import server/private_rows { Private }
import ../share/plan { Plan }
import ../share/shots
import ../share/shots { Footage, max_shots, Shot }
import ./access
import ./scenes { SceneId }
import ./state { State }

fn open(db: State, tx: Tx, at: SceneId) -> Plan {
  access.plan(db, access.writer_of(db, tx, at.film_id, :editor), at.scene_id)
}

fn save(edit db: State, at: SceneId, after: Plan) {
  db.cuts.put(at.key(), Private(at.film_id, after.shots))
}

fn find(plan: Plan, id: Str) -> Size {
  shots.index_of(plan.shots, id) else fail calls.not_found("That shot has been deleted.")
}

// Adds them at the end of the scene.
export mutation add(edit db: State, edit tx: Tx, at: SceneId, added: List<Footage>) {
  var plan = open(db, tx, at)
  if added.is_empty() { fail calls.invalid("Enter at least one shot.") }
  if plan.shots.size + added.size > max_shots {
    fail calls.invalid("A scene can have at most {max_shots} shots.")
  }

  for footage in added { plan.shots.push(Shot { id: tx.new_id(), footage }) }
  save(edit db, at, plan)
}

export mutation trim(
  edit db: State,
  edit tx: Tx,
  at: SceneId,
  id: Text,
  change: Edit<Footage>,
) -> Footage {
  var plan = open(db, tx, at)
  index = find(plan, id)
  footage = change.over(plan.shots[index].footage)
  plan.shots[index].footage = footage
  save(edit db, at, plan)
  footage
}

// Puts a shot just before `next_id`, or else last.
export mutation move(edit db: State, edit tx: Tx, at: SceneId, id: Text, next_id: Text?) {
  var plan = open(db, tx, at)
  if next_id == id { return }
  shot = plan.shots.remove(find(plan, id))
  index = if next_id is some(next) { find(plan, next) } else { plan.shots.size }
  plan.shots.insert(index, shot)
  save(edit db, at, plan)
}

// A shot that's dropped keeps its place and its moments, in case it's put back.
export mutation set_dropped(edit db: State, edit tx: Tx, at: SceneId, id: Text, is_dropped: Bool) {
  var plan = open(db, tx, at)
  index = find(plan, id)
  plan.shots[index].is_dropped = is_dropped
  save(edit db, at, plan)
}

// allow(mass-assignment): the shot that was seen is only compared.
export mutation delete(edit db: State, edit tx: Tx, at: SceneId, seen: Seen<Shot>) {
  var plan = open(db, tx, at)
  shot = plan.shots.remove(find(plan, seen.value.id))
  seen.check_unchanged(shot)
  if plan.marks.any(mark => mark.spotting.shot_id == shot.id) {
    fail calls.forbidden(
      "The director has marked a moment in {shot.footage.name}, so it can be dropped but not deleted."
    )
  }

  save(edit db, at, plan)
}
