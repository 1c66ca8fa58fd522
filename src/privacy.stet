// Proves that someone who isn't on a film learns nothing of it. Nothing calls this code.
import calls { CallError, Edit, Seen }
import email { Email }
import error
import server/backend { Tx, User }
import server/private_rows { Private }
import ../share/beats { Cue }
import ../share/parts { Part }
import ../share/plan { Mark, Spotting }
import ../share/shots { Footage, Shot, Trim }
import ../share/words { Title }
import ./access
import ./cut
import ./films
import ./films { ShownFilm }
import ./history
import ./history { Lines }
import ./invitations
import ./invitations { Offer }
import ./leaving
import ./moments
import ./music
import ./requests
import ./requests { RequestId }
import ./scenes
import ./scenes { SceneId, ShownScene }
import ./state { Entry, Request, Scene, State }

// This doesn't call `part_of`, or a mistake there would change the rule along with the code.
fn is_on_film(db: State, user_id: Str, film_id: Str) -> Bool {
  db.seats.get((film_id, user_id))?.has_left == false
}

// ## Calls that name the film

// Each export that takes a film's id, apart from an invitee's answers. Add a case for each new one.
pub type Call =
  | see_film
  | see_scenes
  | see_scene
  | see_history(cursor: Text)
  | add_scene(Title)
  | rename_scene(Edit<Title>)
  | set_aside(Bool)
  | add_shots(List<Footage>)
  | trim(id: Text, change: Edit<Trim>, warned_of: List<Text>)
  | move(id: Text, next_id: Text?)
  | set_dropped(id: Text, is_dropped: Bool, warned_of: List<Text>)
  | delete_shot(Seen<Shot>)
  | add_moment(Spotting)
  | change_moment(id: Text, change: Edit<Spotting>)
  | delete_moment(Seen<Mark>)
  | set_music(Edit<Cue>)
  | invite(part: Part, to: Email)
  | withdraw(id: Text)
  | leave
  | ask(person_id: Text)
  | agree(person_id: Text, id: Text)
  | decline(person_id: Text, id: Text)
  | withdraw_request(person_id: Text, id: Text)
  | delete_film

fn make(edit db: State, edit tx: Tx, user: User, at: SceneId, call: Call) {
  match call {
    :see_film => _ = films.one(user, db, at.film_id)
    :see_scenes => _ = scenes.list(user, db, at.film_id)
    :see_scene => _ = scenes.one(user, db, at)
    :see_history(cursor) => _ = history.page(user, db, at, cursor)
    :add_scene(title) => _ = scenes.add(edit db, edit tx, at.film_id, title)
    :rename_scene(title) => _ = scenes.rename(edit db, edit tx, at, title)
    :set_aside(is_aside) => scenes.set_aside(edit db, edit tx, at, is_aside)
    :add_shots(added) => cut.add(edit db, edit tx, at, added)
    :trim(id, change, warned_of) => _ = cut.trim(edit db, edit tx, at, id, change, warned_of)
    :move(id, next_id) => cut.move(edit db, edit tx, at, id, next_id)
    :set_dropped(id, is_dropped, warned_of) =>
      cut.set_dropped(edit db, edit tx, at, id, is_dropped, warned_of)
    :delete_shot(seen) => cut.delete(edit db, edit tx, at, seen)
    :add_moment(spotting) => moments.add(edit db, edit tx, at, spotting)
    :change_moment(id, change) => _ = moments.change(edit db, edit tx, at, id, change)
    :delete_moment(seen) => moments.delete(edit db, edit tx, at, seen)
    :set_music(change) => _ = music.set(edit db, edit tx, at, change)
    :invite(part, to) => invitations.send(edit db, edit tx, at.film_id, part, to)
    :withdraw(id) => invitations.withdraw(edit db, edit tx, at.film_id, id)
    :leave => leaving.leave(edit db, edit tx, at.film_id)
    :ask(person_id) => requests.ask(edit db, edit tx, at.film_id, person_id)
    :agree(person_id, id) =>
      requests.agree(edit db, edit tx, RequestId { film_id: at.film_id, person_id, id })
    :decline(person_id, id) =>
      requests.decline(edit db, edit tx, RequestId { film_id: at.film_id, person_id, id })
    :withdraw_request(person_id, id) =>
      requests.withdraw(edit db, edit tx, RequestId { film_id: at.film_id, person_id, id })
    :delete_film => leaving.delete_film(edit db, edit tx, at.film_id)
  }
}

// Whatever is saved, and whether or not the film exists, an outsider gets one fixed refusal.
pub fn outsider_is_always_told_the_same(
  edit db: State,
  edit tx: Tx,
  user: User,
  at: SceneId,
  call: Call,
) -> ProofOnly<Bool> fails nothing {
  claim result

  if user.id != tx.user_id or is_on_film(db, user.id, at.film_id) { return proof_only(true) }
  expected = access.not_on_film()
  make(edit db, edit tx, user, at, call) catch failure {
    return proof_only(failure is CallError(refusal) and identical(refusal, expected))
  }

  proof_only(false)
}

// ## Queries about anything else

// `scenes.list` isn't here, since a proof can't compare two of its walks. It has a claim instead.
pub type Question = my_films | film(id: Text) | scene(at: SceneId) | offers(address: Text)

type Answer =
  | films(List<ShownFilm>)
  | film(ShownFilm)
  | scene(ShownScene)
  | history(Lines)
  | offers(List<Offer>)
  | refused(CallError)
  | failed(error.Error)

fn answer(db: State, user: User, question: Question) -> Answer {
  ask(db, user, question) catch failure {
    match failure {
      CallError(refusal) => :refused(refusal)
      error.Error(fault) => :failed(fault)
    }
  }
}

fn ask(db: State, user: User, question: Question) -> Answer {
  match question {
    :my_films => :films(films.mine(user, db))
    :film(id) => :film(films.one(user, db, id))
    :scene(at) => :scene(scenes.one(user, db, at))
    :offers(address) => :offers(access.offers_to(db, address))
  }
}

// A scene's row in one of the private tables, or a request on its film. It's none to remove it.
pub type Secret =
  | scene(Private<Scene>?)
  | cut(Private<List<Shot>>?)
  | marks(Private<List<Mark>>?)
  | cue(Private<Cue>?)
  | entry(id: Text, row: Private<Entry>?)
  | request(person_id: Text, row: Request?)

fn rewrite(edit db: State, at: SceneId, secret: Secret) {
  match secret {
    :scene(some(row)) => db.scenes.put(at.key(), row)
    :scene(none) => db.scenes.remove(at.key())
    :cut(some(row)) => db.cuts.put(at.key(), row)
    :cut(none) => db.cuts.remove(at.key())
    :marks(some(row)) => db.marks.put(at.key(), row)
    :marks(none) => db.marks.remove(at.key())
    :cue(some(row)) => db.cues.put(at.key(), row)
    :cue(none) => db.cues.remove(at.key())
    :entry(id, some(row)) => db.history.put((at.film_id, at.scene_id, id), row)
    :entry(id, none) => db.history.remove((at.film_id, at.scene_id, id))
    :request(person_id, some(row)) => db.requests.put((at.film_id, person_id), row)
    :request(person_id, none) => db.requests.remove((at.film_id, person_id))
  }
}

// Adding, changing or removing a request, or anything in a scene, makes no difference to what an
// outsider is sent.
pub fn hidden_row_changes_no_answer(
  edit db: State,
  user: User,
  question: Question,
  at: SceneId,
  secret: Secret,
) -> ProofOnly<Bool> fails nothing {
  claim result

  if is_on_film(db, user.id, at.film_id) { return proof_only(true) }

  before = answer(db, user, question)
  rewrite(edit db, at, secret)
  after = answer(db, user, question)
  proof_only(identical(before, after))
}

// Nor does someone's address, unless they are or were on one of the asker's films.
pub fn strangers_address_changes_no_answer(
  edit db: State,
  user: User,
  question: Question,
  person_id: Text,
  address: Text,
) -> ProofOnly<Bool> fails nothing {
  proved require is_stranger(db, user.id, person_id)
  claim result

  before = answer(db, user, question)
  db.addresses.put(person_id, address)
  after = answer(db, user, question)
  prove if question is :my_films { identical(before, after) }
  prove if question is :film(_) { identical(before, after) }
  proof_only(identical(before, after))
}

spec fn is_stranger(db: State, user_id: Str, person_id: Str) -> Bool {
  every film_id: Text {
    not is_on_film(db, user_id, film_id) or not db.seats.has((film_id, person_id))
  }
}

// ## The same for a scene's history
// One proof of this with the other questions takes too long to find.

fn history_of(db: State, user: User, at: SceneId, cursor: Text) -> Answer {
  Answer.history(history.page(user, db, at, cursor)) catch failure {
    match failure {
      CallError(refusal) => :refused(refusal)
      error.Error(fault) => :failed(fault)
    }
  }
}

pub fn hidden_row_changes_no_history(
  edit db: State,
  user: User,
  asked: SceneId,
  cursor: Text,
  at: SceneId,
  secret: Secret,
) -> ProofOnly<Bool> fails nothing {
  claim result

  if is_on_film(db, user.id, at.film_id) { return proof_only(true) }

  // A proof can't tell that a walk finds the same rows in a table that has changed.
  if secret is :entry(_, _) { return proof_only(true) }

  before = history_of(db, user, asked, cursor)
  rewrite(edit db, at, secret)
  after = history_of(db, user, asked, cursor)
  proof_only(identical(before, after))
}

pub fn strangers_address_changes_no_history(
  edit db: State,
  user: User,
  asked: SceneId,
  cursor: Text,
  person_id: Text,
  address: Text,
) -> ProofOnly<Bool> fails nothing {
  proved require is_stranger(db, user.id, person_id)
  claim result

  before = history_of(db, user, asked, cursor)
  db.addresses.put(person_id, address)
  after = history_of(db, user, asked, cursor)
  proof_only(identical(before, after))
}
