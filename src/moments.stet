// The director's part.
import calls { Edit, Seen }
import server/backend { Tx }
import server/private_rows { Private }
import ../share/plan { Mark, max_marks, Plan, Spotting }
import ../share/shots
import ../share/shots { Footage, Shot }
import ./access
import ./history
import ./scenes { SceneId }
import ./state { State }
import ./wording

spec fn may_mark(db: State, tx: Tx, at: SceneId) -> Bool {
  db.part_of(at.film_id, tx.user_id) == :director and db.saved_scene(at.key()) is not none
}

spec fn is_in_cut(cut: [Shot], spotting: Spotting) -> Bool {
  shots.index_of(cut, spotting.shot_id) is some(own) and cut[own].shows(spotting.original_frame)
}

fn open(db: State, tx: Tx, at: SceneId) -> Plan {
  access.plan(db, access.writer_of(db, tx, at.film_id, :director), at.scene_id)
}

fn save(edit db: State, edit tx: Tx, at: SceneId, plan: Plan, summary: Str) {
  history.record(edit db, edit tx, at, plan, summary)
  db.marks.put(at.key(), Private(at.film_id, plan.marks))
}

fn find(plan: Plan, id: Str) -> Size {
  plan.marks.find_where(mark => mark.id == id)
    else fail calls.not_found("That moment has been deleted.")
}

// The editor may have trimmed the frame away since the director chose it.
fn check_in_cut(plan: Plan, spotting: Spotting) {
  claim succeeds == is_in_cut(plan.shots, spotting)

  shot = plan.shot(spotting.shot_id) else fail calls.invalid("The editor has deleted that shot.")
  Footage { name, head, .. } = shot.footage
  if shot.is_dropped {
    fail calls.invalid("The editor has dropped “{name}” from the cut.")
  }

  if not shot.shows(spotting.original_frame) {
    fail calls.invalid(
      "Only frames {head} to {shot.footage.last_kept()} of “{name}” are in the cut."
    )
  }
}

export mutation add(edit db: State, edit tx: Tx, at: SceneId, spotting: Spotting) {
  spec was = (old db).saved_marks(at.key())
  claim if succeeds { db.marks.differs_only_at((old db).marks, at.key()) }
  claim succeeds
    == (may_mark(old db, old tx, at)
      and is_in_cut((old db).saved_shots(at.key()), spotting)
      and was.size < max_marks)
  claim if succeeds {
    now = db.saved_marks(at.key())
    now.size == was.size + 1 and now[..was.size] == was and now[was.size].spotting == spotting
  }

  var plan = open(db, tx, at)
  check_in_cut(plan, spotting)
  if plan.marks.size >= max_marks {
    fail calls.invalid("A scene can have at most {max_marks} moments.")
  }

  plan.marks.push(Mark { id: tx.new_id(), spotting })
  save(edit db, edit tx, at, plan, wording.moment_marked(spotting.label))
}

// A moment that has been trimmed away can still be renamed where it is.
export mutation change(
  edit db: State,
  edit tx: Tx,
  at: SceneId,
  id: Text,
  change: Edit<Spotting>,
) -> Spotting {
  // Only the moment that was named changes, to what was asked for, and never moves out of the cut.
  spec was = (old db).saved_marks(at.key())
  claim if succeeds { db.marks.differs_only_at((old db).marks, at.key()) }
  claim if succeeds {
    was.find_where(mark => mark.id == id) is some(named)
      and result == change.over(was[named].spotting)
      and db.saved_marks(at.key()) == was.with_item_at(named, Mark { id, spotting: result })
      and (is_in_cut((old db).saved_shots(at.key()), result)
        or (result.shot_id, result.original_frame)
          == (was[named].spotting.shot_id, was[named].spotting.original_frame))
  }

  var plan = open(db, tx, at)
  index = find(plan, id)
  spotting = change.over(plan.marks[index].spotting)
  if not spotting.is_same_place(plan.marks[index].spotting) { check_in_cut(plan, spotting) }
  summary = wording.moment_changed(plan, plan.marks[index].spotting, spotting)
  plan.marks[index].spotting = spotting
  save(edit db, edit tx, at, plan, summary)
  spotting
}

// allow(mass-assignment): the moment that was seen is only compared.
export mutation delete(edit db: State, edit tx: Tx, at: SceneId, seen: Seen<Mark>) {
  spec was = (old db).saved_marks(at.key())
  claim if succeeds { db.marks.differs_only_at((old db).marks, at.key()) }
  claim if succeeds {
    was.find_where(mark => mark.id == seen.value.id) is some(named)
      and db.saved_marks(at.key()) == was.without(named)
  }

  var plan = open(db, tx, at)
  mark = plan.marks.remove(find(plan, seen.value.id))
  seen.check_unchanged(mark)
  save(edit db, edit tx, at, plan, wording.deleted(mark.spotting.label))
}
