// What each of `State.invariants` tests. These are true of all the saved rows, since a start tests
// them with an empty `before`.
import server/private_rows
import ../share/plan { Mark }
import ../share/shots { Shot }
import ./state { State }

// A row with another owner would be hidden from its own film's crew, who would then save over it.
pub fn films_own_their_rows(before: State, after: State) -> Bool {
  after.scenes.all_changes(before.scenes, (key, _, row) => row is none or row?.owner == key.0)
    and after.cuts.all_changes(before.cuts, (key, _, row) => row is none or row?.owner == key.0)
    and after.marks.all_changes(before.marks, (key, _, row) => row is none or row?.owner == key.0)
    and after.cues.all_changes(before.cues, (key, _, row) => row is none or row?.owner == key.0)
    and after.history.all_changes(
      before.history,
      (key, _, row) => row is none or row?.owner == key.0,
    )
}

// A moment finds its shot by id, and a change is compared with the plan before it by moments' ids.
pub fn ids_are_distinct(before: State, after: State) -> Bool {
  after.cuts.all_changes(before.cuts, (key, _, row) => {
    shots = row?.read(private_rows.read_as(key.0)) else return true
    Set.of(shots.map(shot => shot.id)).size == shots.size
  })
    and after.marks.all_changes(before.marks, (key, _, row) => {
      marks = row?.read(private_rows.read_as(key.0)) else return true
      Set.of(marks.map(mark => mark.id)).size == marks.size
    })
}

// A proof starts from any rows at all, so this says that a scene which was whole stays so. Every
// scene is whole in an empty `before`.
pub fn keeps_marked_shots(before: State, after: State) -> Bool {
  after.cuts.all_changes(
    before.cuts,
    (key, _, _) => has_its_shots(after, key) or not has_its_shots(before, key),
  )
    and after.marks.all_changes(
      before.marks,
      (key, _, _) => has_its_shots(after, key) or not has_its_shots(before, key),
    )
}

// Whether each of a scene's moments is in one of its shots, even one that has been dropped.
fn has_its_shots(db: State, key: (Text, Text)) -> Bool {
  reader = private_rows.read_as(key.0)
  are_in_shots(db.marks.get(key)?.read(reader) else [], db.cuts.get(key)?.read(reader) else [])
}

pub fn are_in_shots(marks: [Mark], shots: [Shot]) -> Bool {
  marks.all(mark => shots.any(shot => shot.id == mark.spotting.shot_id))
}

pub fn deleted_film_leaves_nothing(before: State, after: State) -> Bool {
  after.films.all_changes(before.films, (film_id, _, film) => {
    if film is not none { return true }
    after.seats.count_under(film_id) == 0
      and after.invitations.count_under(film_id) == 0
      and after.requests.count_under(film_id) == 0
      and after.scenes.count_under(film_id) == 0
      and after.cuts.count_under(film_id) == 0
      and after.marks.count_under(film_id) == 0
      and after.cues.count_under(film_id) == 0
      and after.history.count_under(film_id) == 0
  })
}

// Otherwise someone who is taken off a film could get back in by an invitation to a second address.
pub fn invitations_end_with_sender(before: State, after: State) -> Bool {
  after.invitations.all_changes(before.invitations, (key, _, row) => {
    invitation = row else return true
    after.part_of(key.0, invitation.sender_id) is not none
  })
    and after.seats.all_changes(before.seats, ((film_id, person_id), _, _) => {
      after.part_of(film_id, person_id) is not none
        or after.invitations.all()
          .under(film_id)
          .values()
          .all(invitation => invitation.sender_id != person_id)
    })
}
