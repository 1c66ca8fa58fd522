// The director's part.
import calls { Edit, Seen }
import server/backend { Tx }
import server/private_rows { Private }
import ../share/plan { Mark, max_marks, Plan, Spotting }
import ../share/shots { Footage }
import ./access
import ./history
import ./scenes { SceneId }
import ./state { State }

fn open(db: State, tx: Tx, at: SceneId) -> Plan {
  access.plan(db, access.writer_of(db, tx, at.film_id, :director), at.scene_id)
}

fn save(edit db: State, edit tx: Tx, at: SceneId, plan: Plan, summary: Str) {
  history.record(edit db, edit tx, at, plan, summary)
  db.marks.put(at.key(), Private(at.film_id, plan.marks))
}

fn find(plan: Plan, id: Str) -> Size {
  plan.marks.find_where(mark => mark.id == id)
    else fail calls.not_found("That moment has been deleted.")
}

// The editor may have trimmed the frame away since the director chose it.
fn check_in_cut(plan: Plan, spotting: Spotting) {
  shot = plan.shot(spotting.shot_id) else fail calls.invalid("The editor has deleted that shot.")
  Footage { name, head, .. } = shot.footage
  if shot.is_dropped {
    fail calls.invalid("The editor has dropped “{name}” from the cut.")
  }

  if not shot.shows(spotting.frame) {
    fail calls.invalid(
      "Only frames {head} to {shot.footage.last_kept()} of “{name}” are in the cut."
    )
  }
}

export mutation add(edit db: State, edit tx: Tx, at: SceneId, spotting: Spotting) {
  var plan = open(db, tx, at)
  check_in_cut(plan, spotting)
  if plan.marks.size >= max_marks {
    fail calls.invalid("A scene can have at most {max_marks} moments.")
  }

  plan.marks.push(Mark { id: tx.new_id(), spotting })
  save(edit db, edit tx, at, plan, "marked “{spotting.label}”")
}

// A moment that has been trimmed away can still be renamed where it is.
export mutation change(
  edit db: State,
  edit tx: Tx,
  at: SceneId,
  id: Text,
  change: Edit<Spotting>,
) -> Spotting {
  var plan = open(db, tx, at)
  index = find(plan, id)
  spotting = change.over(plan.marks[index].spotting)
  is_moved = not spotting.is_same_place(plan.marks[index].spotting)
  if is_moved { check_in_cut(plan, spotting) }
  plan.marks[index].spotting = spotting
  verb = if is_moved { "moved" } else { "changed" }
  save(edit db, edit tx, at, plan, "{verb} “{spotting.label}”")
  spotting
}

// allow(mass-assignment): the moment that was seen is only compared.
export mutation delete(edit db: State, edit tx: Tx, at: SceneId, seen: Seen<Mark>) {
  var plan = open(db, tx, at)
  mark = plan.marks.remove(find(plan, seen.value.id))
  seen.check_unchanged(mark)
  save(edit db, edit tx, at, plan, "deleted “{mark.spotting.label}”")
}
