// What the server saves, and the rules that every change has to follow. Rows are held in memory,
// and each change is synced to a log on disk before the reply is sent.
import time
import server/members
import server/private_rows
import server/private_rows { Private }
import server/saved_state { Tx }
import server/store
import ../share/beats { Cue }
import ../share/frames { FrameRate }
import ../share/parts { Part }
import ../share/plan { Mark }
import ../share/shots { Shot }
import ../share/words { Title }
import ./allowance
import ./film_rules
import ./roles { Role }
import ./row_rules

pub type UserName = Text
  where not it.is_blank() and it.char_count() <= 100, "Enter a name of up to 100 characters."

// Starting a film gives no right that the other two lack.
pub data Film { title: Title, rate: FrameRate, starter_id: Text }

// The row stays when someone leaves, so that they can't come back in another part.
pub data Seat { part: Part, has_left: Bool = false }

pub data SeatIndexes { person: store.Index<Text>, part: store.Index<(Text, Text)> }

pub SeatIndexes is store.Indexes<(Text, Text), Seat> {
  fn add_keys(edit self, key: (Text, Text), seat: Seat) {
    if seat.has_left { return }
    @person.add(key.1)
    @part.add_unique((key.0, seat.part.name))  // So no two people have the same part of a film.
  }
}

// `address` is in lower case.
pub data Invitation { part: Part, address: Text, sender_id: Text }

// How many may be waiting from one person to one address. That's enough for a season's episodes.
pub const max_invitations = 30

pub data InvitationIndexes {
  address: store.Index<Text>,
  sender_and_address: store.Index<(Text, Text)>,
}

pub InvitationIndexes is store.Indexes<(Text, Text), Invitation> {
  fn add_keys(edit self, _key: (Text, Text), invitation: Invitation) {
    @address.add(invitation.address)
    @sender_and_address.add((invitation.sender_id, invitation.address))
  }
}

// One person's asking to take another off a film, which waits for the third. Asking again after it
// has ended makes a new id, so that an answer from an old screen can't count for the new request.
pub data Request { id: Text, asker_id: Text }

// A hit that a change to the cut has lost, and that nobody has answered yet.
pub data Loss { mark_id: Text, cause: Text }

pub data Scene { title: Title, is_aside: Bool = false, losses: List<Loss> = [] }

// A line of a scene's history, with the labels of the hits that its change lost and gained.
pub data Entry {
  time: Moment,
  user_id: Text,
  part: Part,
  summary: Text,
  lost: List<Text> = [],
  gained: List<Text> = [],
}

// What someone added to the other tables, on the last day that they added anything.
pub data Usage { day: time.Date, bytes: Int }

pub type State {
  pub names: store.Table<Text, UserName> = store.Table(),  // by user id
  pub films: store.Table<Text, Film> = store.Table(),

  // By film and user id.
  pub seats: store.Table<(Text, Text), Seat, store.InMemory, SeatIndexes> = store.Table(),

  // By film and an id of their own.
  pub invitations: store.Table<(Text, Text), Invitation, store.InMemory, InvitationIndexes> =
    store.Table(),

  // By film and the id of the person that it's about, so there's at most one about each.
  pub requests: store.Table<(Text, Text), Request> = store.Table(),

  // These are by film and scene, and each row's owner is its film. Each part has a table of its
  // own, so that the rules can say who may write to it. A part that's empty has no row.
  pub scenes: store.Table<(Text, Text), Private<Scene>> = store.Table(),
  pub cuts: store.Table<(Text, Text), Private<List<Shot>>> = store.Table(),
  pub marks: store.Table<(Text, Text), Private<List<Mark>>> = store.Table(),
  pub cues: store.Table<(Text, Text), Private<Cue>> = store.Table(),
  pub history: store.Table<(Text, Text, Text), Private<Entry>> = store.Table(),  // and by id

  // These are by user id.
  pub usage: store.Table<Text, Usage, store.Unsaved> = store.Table(),
  pub addresses: store.Table<Text, Text, store.Unsaved> = store.Table(),
}

pub State is store.Tables

pub const database = saved_state.Database<State>.new()

// Users sign in with an email address that they've shown is theirs. Their session is in a cookie.
pub const store_options: saved_state.Options = saved_state.Options {
  members: members.Options {
    token_transport: :cookie,
    names: :confirmed_emails,
    top_role: Role.admin.rank(),  // so that an admin who leaves can be removed by another
  },
}

// Returns the part that someone has on a film today.
pub fn State.part_of(self, film_id: Str, user_id: Str) -> Part? {
  // The rules and the code both call this, so only this claim would notice a mistake in it.
  claim if @seats.row((film_id, user_id)) is some(saved) and not saved.has_left {
    result == saved.part
  } else {
    result is none
  }

  seat = try @seats.get((film_id, user_id))
  if seat.has_left { none } else { seat.part }
}

// Returns the id of whoever has this part of a film.
pub fn State.holder_of(self, film_id: Str, part: Part) -> Text? {
  (key, _) = try @seats.find(it => it.part, (film_id, part.name))
  key.1
}

// Whether nobody else is on the film.
pub fn State.is_alone(self, film_id: Str, user_id: Str) -> Bool {
  claim result == every other: Text { other == user_id or @part_of(film_id, other) is none }

  seats = @seats.all().under(film_id).to_list()
  prove every i in 0..seats.size {
    seats[i].1.has_left or @part_of(film_id, seats[i].0.1) is not none
  }

  seats.all(((key, seat)) => seat.has_left or key.1 == user_id)
}

// Whether all three are on the film.
pub fn State.is_full(self, film_id: Str) -> Bool {
  claim result == every part: Part {
    any id: Text { @part_of(film_id, id) == part }
  }

  keys = @seats.all().under(film_id).keys()
  Part.all.all(part => keys.any(key => @part_of(film_id, key.1) == part))
}

// What's saved of a scene, for claims to speak of.
pub spec fn State.saved_shots(self, key: (Text, Text)) -> [Shot] {
  @cuts.row(key)?.read(private_rows.read_as(key.0)) else []
}

pub spec fn State.saved_marks(self, key: (Text, Text)) -> [Mark] {
  @marks.row(key)?.read(private_rows.read_as(key.0)) else []
}

pub spec fn State.saved_cue(self, key: (Text, Text)) -> Cue? {
  @cues.row(key)?.read(private_rows.read_as(key.0))
}

pub spec fn State.saved_scene(self, key: (Text, Text)) -> Scene? {
  @scenes.row(key)?.read(private_rows.read_as(key.0))
}

pub spec fn State.saved_entry(self, key: (Text, Text, Text)) -> Entry? {
  @history.row(key)?.read(private_rows.read_as(key.0))
}

// Returns someone's address as an invitation would have it. Those are all ASCII, and
// `unicode.lower` would turn another account's Kelvin sign into a plain k.
pub fn address_of(everyone: members.Members, user_id: Str) -> Text {
  (everyone.get(user_id)?.name else "").lower_ascii()
}

pub State is saved_state.Stored {
  keeps_members = true
  keeps_jobs = true
  staff_role = Role.staff.rank()  // The lowest rank for an export that takes `Staff`.

  fn add_to_change(before: State, edit after: State, edit tx: Tx) {
    allowance.count(before, edit after, tx.user_id, tx.now)
  }

  // This runs after every change, whichever mutation, job or sign-up made it. If a rule is broken,
  // nothing is saved.
  fn rules(before: State, after: State, edit tx: Tx) {
    // A new table won't compile until it's listed here, as a reminder to give it a rule.
    State {
      names,
      films: _,
      seats: _,
      invitations: _,
      requests: _,
      scenes: _,
      cuts: _,
      marks: _,
      cues: _,
      history: _,
      usage: _,
      addresses: _,
    } = after

    user_id = copy tx.user_id
    address = address_of(tx.members, user_id)

    only_own_name = names.all_changes(before.names, (member_id, _, _) => member_id == user_id)
    tx.guard_rule(
      "only staff can set someone else's name",
      only_own_name or tx.role >= Role.staff.rank(),
    )

    tx.guard_rule(
      "whatever someone adds is counted, and fits in their allowance for the day",
      allowance.is_kept(before, after, user_id, tx.now),
      message: "You've added as much as one person can in a day. You can go on after midnight UTC.",
    )

    kept_joining = tx.keeps_rule(
      "people get onto a film by starting it or by accepting",
      film_rules.joins_by_invitation(before, after, user_id, address),
    )
    proved require kept_joining

    kept_parts =
      tx.keeps_rule("nobody ever has two parts on one film", film_rules.keeps_parts(before, after))
    proved require kept_parts

    kept_seats = tx.keeps_rule(
      "someone comes off a film by choice, or when both of the others agree",
      film_rules.leaves_by_choice_or_agreement(before, after, user_id),
    )
    proved require kept_seats

    kept_requests = tx.keeps_rule(
      "a request is made by one of a full crew, in their own name and about another",
      film_rules.asks_in_own_name(before, after, user_id),
    )
    proved require kept_requests

    kept_answers = tx.keeps_rule(
      "only the other two can end a request, while nobody comes off the film",
      film_rules.only_others_end_request(before, after, user_id),
    )
    proved require kept_answers

    kept_crews = tx.keeps_rule(
      "a film's requests end when anyone comes off it",
      film_rules.requests_end_with_crew(before, after),
    )
    proved require kept_crews

    kept_addresses = tx.keeps_rule(
      "whoever gets onto a film has their own address noted",
      film_rules.addresses_are_true(before, after, tx.members),
    )
    proved require kept_addresses

    kept_invitations = tx.keeps_rule(
      "only a film's crew can invite someone to it, in their own name",
      film_rules.only_crew_invites(before, after, user_id),
    )
    proved require kept_invitations

    kept_few = tx.keeps_rule(
      "nobody has too many invitations waiting for one address",
      film_rules.invitations_are_few(before, after),
    )
    proved require kept_few

    kept_offers = tx.keeps_rule(
      "only the crew or the invitee can end an invitation",
      film_rules.crew_or_invitee_ends_invitation(before, after, user_id, address),
    )
    proved require kept_offers

    kept_rates = tx.keeps_rule(
      "a film keeps its frame rate and its starter",
      film_rules.keeps_rate_and_starter(before, after),
    )
    proved require kept_rates

    kept_films = tx.keeps_rule(
      "only the last person on a film can delete it",
      film_rules.only_last_deletes(before, after, user_id),
    )
    proved require kept_films

    kept_titles = tx.keeps_rule(
      "a film is started by its starter, and changed only by its crew",
      film_rules.only_crew_changes_film(before, after, user_id),
    )
    proved require kept_titles

    kept_scenes = tx.keeps_rule(
      "only its crew changes a scene, which lasts as long as its film",
      film_rules.only_crew_changes_scenes(before, after, user_id),
    )
    proved require kept_scenes

    kept_cuts = tx.keeps_rule(
      "only the editor changes the shots",
      film_rules.only_editor_cuts(before, after, user_id),
    )
    proved require kept_cuts

    kept_marks = tx.keeps_rule(
      "only the director changes the moments",
      film_rules.only_director_marks(before, after, user_id),
    )
    proved require kept_marks

    kept_cues = tx.keeps_rule(
      "only the composer changes the music",
      film_rules.only_composer_scores(before, after, user_id),
    )
    proved require kept_cues

    kept_history = tx.keeps_rule(
      "a scene's history is never rewritten",
      film_rules.history_only_grows(before, after),
    )
    proved require kept_history

    kept_signatures = tx.keeps_rule(
      "a new line of history has its writer's own name and part, and the time",
      film_rules.history_is_signed(before, after, user_id, tx.now),
    )
    proved require kept_signatures

    kept_records = tx.keeps_rule(
      "each change to a part adds a line to the history",
      film_rules.changes_are_recorded(before, after),
    )
    proved require kept_records

    kept_flags = tx.keeps_rule(
      "only the editor's changes flag a hit as lost",
      film_rules.only_editor_flags_losses(before, after, user_id),
    )
    proved require kept_flags

    kept_losses = tx.keeps_rule(
      "a lost hit's flag only comes or goes with a line of history",
      film_rules.flags_change_on_record(before, after),
    )
    proved require kept_losses
  }

  fn invariants(before: State, after: State, edit checks: saved_state.Checks) {
    kept_owners = checks.keeps_rule(
      "a private row's owner is the film in its key",
      row_rules.films_own_their_rows(before, after),
    )
    proved require kept_owners

    // This rests on `tx.new_id` never repeating, which a proof doesn't know.
    checks.guard_rule(
      "no two of a scene's shots or moments have the same id",
      row_rules.ids_are_distinct(before, after),
    )

    kept_shots = checks.keeps_rule(
      "a moment's shot is never deleted",
      row_rules.keeps_marked_shots(before, after),
    )
    proved require kept_shots

    kept_nothing = checks.keeps_rule(
      "a deleted film leaves no rows",
      row_rules.deleted_film_leaves_nothing(before, after),
    )
    proved require kept_nothing

    kept_senders = checks.keeps_rule(
      "an invitation ends when its sender leaves",
      row_rules.invitations_end_with_sender(before, after),
    )
    proved require kept_senders
  }
}
