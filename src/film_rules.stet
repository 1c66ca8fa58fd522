// What each of `State.rules` tests. Each function says whether a change from `before` to `after`
// keeps its rule.
import server/members { Members }
import server/private_rows
import ./state { max_invitations, State }

// ## Films and their crews

pub fn keeps_parts(before: State, after: State) -> Bool {
  after.seats.all_changes(before.seats, (key, old_seat, new_seat) => {
    old_seat is none or new_seat?.part == old_seat?.part or not after.films.has(key.0)
  })
}

pub fn joins_by_invitation(before: State, after: State, user_id: Str, address: Str) -> Bool {
  after.seats.all_changes(before.seats, ((film_id, person_id), _, _) => {
    part = after.part_of(film_id, person_id) else return true
    is_invited = before.invitations.all()
      .under(film_id)
      .values()
      .any(invitation => { invitation.part == part and invitation.address == address })
    is_starting = after.films.has(film_id) and not before.films.has(film_id)
    person_id == user_id and (is_invited or is_starting)
  })
}

pub fn leaves_by_choice_or_agreement(before: State, after: State, user_id: Str) -> Bool {
  after.seats.all_changes(before.seats, ((film_id, person_id), _, seat) => {
    if seat?.has_left != true { return true }
    if before.part_of(film_id, person_id) is none { return false }
    if person_id == user_id { return true }
    request = before.requests.get((film_id, person_id)) else return false
    request.asker_id != user_id
      and request.asker_id != person_id
      and before.part_of(film_id, request.asker_id) is not none
      and before.part_of(film_id, user_id) is not none
  })
}

// A request is never rewritten either.
pub fn asks_in_own_name(before: State, after: State, user_id: Str) -> Bool {
  after.requests.all_changes(before.requests, ((film_id, person_id), old_request, request) => {
    if request is none { return true }
    old_request is none
      and request?.asker_id == user_id
      and person_id != user_id
      and after.part_of(film_id, user_id) is not none
      and after.part_of(film_id, person_id) is not none
      and after.is_full(film_id)
  })
}

pub fn only_others_end_request(before: State, after: State, user_id: Str) -> Bool {
  after.requests.all_changes(before.requests, ((film_id, person_id), _, request) => {
    if request is not none { return true }
    nobody_came_off = after.seats.all_changes(before.seats, (key, _, _) => {
      key.0 != film_id or after.part_of(film_id, key.1) is not none
    })

    is_same_crew = after.films.has(film_id) and nobody_came_off
    before.part_of(film_id, user_id) is not none and (user_id != person_id or not is_same_crew)
  })
}

// Otherwise someone's asking would count for a later crew.
pub fn requests_end_with_crew(before: State, after: State) -> Bool {
  after.seats.all_changes(before.seats, ((film_id, person_id), _, _) => {
    after.part_of(film_id, person_id) is not none or after.requests.count_under(film_id) == 0
  })
}

pub fn addresses_are_true(before: State, after: State, everyone: Members) -> Bool {
  after.addresses.all_changes(
    before.addresses,
    (id, _, address) => address == state.address_of(everyone, id),
  )
    and after.seats.all_changes(
      before.seats,
      (key, old_seat, _) => old_seat is not none or after.addresses.has(key.1),
    )
}

pub fn only_crew_invites(before: State, after: State, user_id: Str) -> Bool {
  after.invitations.all_changes(before.invitations, (key, _, invitation) => {
    invitation is none
      or (before.part_of(key.0, user_id) is not none and invitation?.sender_id == user_id)
  })
}

pub fn invitations_are_few(before: State, after: State) -> Bool {
  after.invitations.all_new_values(
    before.invitations,
    invitation => (invitation.sender_id, invitation.address),
    pair => after.invitations.count_by(it => it.sender_and_address, pair) <= max_invitations,
  )
}

pub fn crew_or_invitee_ends_invitation(
  before: State,
  after: State,
  user_id: Str,
  address: Str,
) -> Bool {
  after.invitations.all_changes(before.invitations, (key, old_invitation, _) => {
    ended = old_invitation else return true
    before.part_of(key.0, user_id) is not none or ended.address == address
  })
}

pub fn only_crew_changes_film(before: State, after: State, user_id: Str) -> Bool {
  after.films.all_changes(before.films, (film_id, old_film, film) => {
    if old_film is none {
      film?.starter_id == user_id and after.part_of(film_id, user_id) is not none
    } else {
      before.part_of(film_id, user_id) is not none
    }
  })
}

pub fn keeps_rate_and_starter(before: State, after: State) -> Bool {
  after.films.all_changes(before.films, (_, old_film, new_film) => {
    (some(was), some(now)) = (old_film, new_film) else return true
    now.rate == was.rate and now.starter_id == was.starter_id
  })
}

pub fn only_last_deletes(before: State, after: State, user_id: Str) -> Bool {
  after.films.all_changes(before.films, (film_id, _, film) => {
    film is not none
      or (before.part_of(film_id, user_id) is not none and before.is_alone(film_id, user_id))
  })
}

// ## Scenes
// A film's rows go when it does, whoever's part they are.

pub fn only_crew_changes_scenes(before: State, after: State, user_id: Str) -> Bool {
  after.scenes.all_changes(before.scenes, (key, _, scene) => {
    before.part_of(key.0, user_id) is not none and (scene is not none or not after.films.has(key.0))
  })
}

pub fn only_editor_cuts(before: State, after: State, user_id: Str) -> Bool {
  after.cuts.all_changes(before.cuts, (key, _, cut) => {
    before.part_of(key.0, user_id) == :editor or (cut is none and not after.films.has(key.0))
  })
}

pub fn only_director_marks(before: State, after: State, user_id: Str) -> Bool {
  after.marks.all_changes(before.marks, (key, _, marks) => {
    before.part_of(key.0, user_id) == :director or (marks is none and not after.films.has(key.0))
  })
}

pub fn only_composer_scores(before: State, after: State, user_id: Str) -> Bool {
  after.cues.all_changes(before.cues, (key, _, cue) => {
    before.part_of(key.0, user_id) == :composer or (cue is none and not after.films.has(key.0))
  })
}

pub fn history_only_grows(before: State, after: State) -> Bool {
  after.history.all_changes(before.history, (key, old_entry, entry) => {
    old_entry is none or (entry is none and not after.films.has(key.0))
  })
}

pub fn history_is_signed(before: State, after: State, user_id: Str, now: Moment) -> Bool {
  after.history.all_changes(before.history, ((film_id, scene_id, _), _, stored) => {
    if stored is none { return true }
    entry = stored?.read(private_rows.read_as(film_id)) else return false
    entry.user_id == user_id
      and entry.part == before.part_of(film_id, user_id)
      and entry.time == now
      and after.scenes.has((film_id, scene_id))
  })
}

pub fn changes_are_recorded(before: State, after: State) -> Bool {
  after.cuts.all_changes(before.cuts, (key, _, _) => is_recorded(before, after, key))
    and after.marks.all_changes(before.marks, (key, _, _) => is_recorded(before, after, key))
    and after.cues.all_changes(before.cues, (key, _, _) => is_recorded(before, after, key))
}

fn is_recorded(before: State, after: State, key: (Text, Text)) -> Bool {
  after.history.count_under(key) > before.history.count_under(key) or not after.films.has(key.0)
}

pub fn only_editor_flags_losses(before: State, after: State, user_id: Str) -> Bool {
  after.scenes.all_changes(before.scenes, (key, old_scene, scene) => {
    reader = private_rows.read_as(key.0)
    flagged = old_scene?.read(reader)?.losses else []
    losses = scene?.read(reader)?.losses else []
    before.part_of(key.0, user_id) == :editor or losses.all(loss => flagged.has(loss))
  })
}

pub fn flags_change_on_record(before: State, after: State) -> Bool {
  after.scenes.all_changes(before.scenes, (key, old_scene, scene) => {
    reader = private_rows.read_as(key.0)
    flagged = old_scene?.read(reader)?.losses else []
    losses = scene?.read(reader)?.losses else []
    losses == flagged or is_recorded(before, after, key)
  })
}
