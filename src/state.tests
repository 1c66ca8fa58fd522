// These tests break each rule in `State.rules` on purpose. The mutations never do, so nothing else
// would notice if a rule were weakened or removed.

import ../share/plan { mark }
import ../share/shots { shot }

const cellar: (Text, Text) = ("film", "cellar")
const to_ivy = Invitation { part: :composer, address: "ivy@example.com", sender_id: "dan" }

const about_cora: (Text, Text) = ("film", "cora")

const by_eve = Entry {
  time: Moment.epoch(),
  user_id: "eve",
  part: :editor,
  summary: "dropped Hall",
}

// Eve started a film and edits it, Dan directs and Cora composes. Lee used to direct, Dan has
// invited Ivy, and Eve has asked to take Cora off.
pub fn sample_state() -> State {
  var sample = State {}
  sample.films.insert("film", Film { title: "Stair", rate: :fps_24, starter_id: "eve" })
  sample.seats.insert(("film", "eve"), Seat { part: :editor })
  sample.seats.insert(("film", "dan"), Seat { part: :director })
  sample.seats.insert(("film", "cora"), Seat { part: :composer })
  sample.seats.insert(("film", "lee"), Seat { part: :director, has_left: true })
  sample.invitations.insert(("film", "ivy"), to_ivy)
  sample.requests.insert(about_cora, Request { id: "1", asker_id: "eve" })
  sample.scenes.insert(cellar, Private("film", Scene { title: "Cellar" }))
  sample.cuts.insert(cellar, Private("film", [shot("door", 50)]))
  sample.marks.insert(cellar, Private("film", [mark("slam", "door", 20)]))
  sample.cues.insert(cellar, Private("film", Cue {}))
  sample.history.insert(("film", "cellar", "1"), Private("film", by_eve))
  sample
}

// Returns the name of the rule that stops `user_id` from making this edit, or "" if none does.
fn refusal(user_id: Str, role: Int = 0, make_edit: fn(edit State)) -> Text {
  before = sample_state()
  var after = copy before, tx = saved_state.fake_tx(user_id, Moment.epoch(), role)
  make_edit(edit after)
  allowance.count(before, edit after, user_id, tx.now)
  saved_state.run_rules(before, after, edit tx)
  if tx.broken_rule is some(rule) { "{rule.text()}" } else { "" }
}

// The same for an edit that comes with its line of history, as a mutation's does.
fn recorded_refusal(user_id: Str, make_edit: fn(edit State)) -> Text {
  refusal(user_id, db => {
    make_edit(edit db)
    part = db.part_of("film", user_id) else return
    db.history.insert(("film", "cellar", "2"), Private("film", Entry { ..by_eve, user_id, part }))
  })
}

test "only staff can set someone else's name" {
  expect refusal("ann", db => db.names.put("ann", "Ann")) == ""
  expect refusal("bo", db => db.names.put("ann", "Ann")).contains("only staff")
  expect refusal("bo", Role.staff.rank(), db => db.names.put("ann", "Ann")) == ""
}

test "nobody ever has two parts on one film" {
  as_editor = Seat { part: :editor, has_left: true }
  expect refusal("lee", db => db.seats.put(("film", "lee"), as_editor)).contains("two parts")
  expect refusal("lee", db => db.seats.remove(("film", "lee"))).contains("two parts")
}

test "people get onto a film by starting it or by accepting" {
  expect refusal(each("eve", "mal"), db => {
    db.seats.put(("film", "cora"), Seat { part: :composer, has_left: true })
    db.seats.put(("film", "mal"), Seat { part: :composer })
  }).contains("by accepting")
}

test "nobody can take a seat on a film before it's started" {
  expect refusal("mal", db => db.seats.put(("next", "mal"), Seat { part: :editor }))
    .contains("by accepting")
}

// A test's Tx has no accounts, so the rules that go by an address are called directly.
test "an invitation only lets in its own address, to its own part" {
  (address, part) = (each("ivy@example.com", "mal@example.com"), each(Part.composer, :director))
  var before = sample_state()
  before.seats.put(("film", "cora"), Seat { part: :composer, has_left: true })
  before.seats.put(("film", "dan"), Seat { part: :director, has_left: true })
  var after = copy before
  after.seats.put(("film", "new"), Seat { part })
  expect film_rules.joins_by_invitation(before, after, "new", address)
    == (address == "ivy@example.com" and part == :composer)
  expect not film_rules.joins_by_invitation(before, after, "eve", address)
}

fn take_off(edit db: State, person_id: Str) {
  _ = db.seats.update(("film", person_id), seat => { seat.has_left = true })
  db.requests.clear()
}

test "someone comes off a film by choice, or when both of the others agree" {
  (user, person) = (each("eve", "dan", "cora", "lee", "mal"), each("eve", "cora"))
  refused = refusal(user, db => take_off(edit db, person))
  expect if user == person or (user == "dan" and person == "cora") {
    refused == ""
  } else {
    refused.contains("both of the others")
  }
}

test "a request only counts if its asker is another of the crew" {
  var before = sample_state()
  before.requests.put(about_cora, Request { id: "1", asker_id: each("cora", "lee", "mal") })
  var after = copy before
  take_off(edit after, "cora")
  expect not film_rules.leaves_by_choice_or_agreement(before, after, "dan")
}

test "a request is made by one of a full crew, in their own name and about another" {
  (user, asker_id) = (each("dan", "lee", "mal"), each("dan", "cora", "lee", "mal"))
  person = each("eve", "dan", "cora", "lee", "mal")
  refused = refusal(user, db => db.requests.put(("film", person), Request { id: "2", asker_id }))

  // There's already one about Cora.
  expect if (user, asker_id, person) == ("dan", "dan", "eve") {
    refused == ""
  } else {
    refused.contains("full crew")
  }
}

test "there are no requests on a film of two" {
  var before = sample_state()
  take_off(edit before, "cora")
  var after = copy before
  after.requests.put(("film", "eve"), Request { id: "2", asker_id: "dan" })
  expect not film_rules.asks_in_own_name(before, after, "dan")
}

test "only the other two can end a request, while nobody comes off the film" {
  expect refusal(each("eve", "dan"), db => db.requests.remove(about_cora)) == ""
  expect refusal(each("cora", "lee", "mal"), db => db.requests.remove(about_cora))
    .contains("end a request")
}

test "a film's requests end when anyone comes off it" {
  user = each("eve", "dan", "cora")
  expect refusal(user, db => {
    _ = db.seats.update(("film", user), seat => { seat.has_left = true })
  }).contains("requests end")
}

// That would tie them to the part for good.
test "someone who was never on a film can't be marked as having left it" {
  gone = Seat { part: :composer, has_left: true }
  expect refusal(each("eve", "mal"), db => db.seats.put(("film", "mal"), gone))
    .contains("by choice")
}

// With no accounts, everyone's true address is "".
test "whoever gets onto a film has their own address noted" {
  expect refusal("eve", db => db.addresses.put("eve", "")) == ""
  expect refusal("eve", db => db.addresses.put("eve", "cora@example.com")).contains("own address")
  expect refusal("mal", db => {
    db.films.put("next", Film { title: "Next", rate: :fps_24, starter_id: "mal" })
    db.seats.put(("next", "mal"), Seat { part: :editor })
  }).contains("own address")
}

test "a film keeps its frame rate and its starter" {
  film = Film { title: "Stair", rate: :fps_24, starter_id: "eve" }
  changed = each(Film { ..film, rate: :fps_25 }, Film { ..film, starter_id: "dan" })
  expect refusal("dan", db => db.films.put("film", changed)).contains("keeps its frame rate")
}

test "only a film's crew can invite someone to it" {
  invitation = Invitation { part: :composer, address: "mal@example.com", sender_id: "dan" }
  expect refusal("dan", db => db.invitations.put(("film", "1"), invitation)) == ""
  user = each("lee", "mal")
  expect refusal(user, db => db.invitations.put(("film", "1"), Invitation {
    ..invitation,
    sender_id: user,
  })).contains("crew can invite")

  expect refusal(each("eve", user), db => db.invitations.put(("film", "1"), invitation))
    .contains("own name")
}

test "nobody has too many invitations waiting for one address" {
  more = each(29, 30)
  refused = refusal("dan", db => {
    for i in 0..more { db.invitations.put(("film", "{i}"), to_ivy) }
  })

  expect if more == 29 { refused == "" } else { refused.contains("too many") }
}

test "only the crew or the invitee can end an invitation" {
  expect refusal(each("eve", "dan", "cora"), db => db.invitations.remove(("film", "ivy"))) == ""
  expect refusal(each("lee", "mal"), db => db.invitations.remove(("film", "ivy")))
    .contains("end an invitation")
}

test "an invitation is its invitee's to decline, and no other outsider's" {
  before = sample_state()
  var after = copy before
  after.invitations.remove(("film", "ivy"))
  expect film_rules.crew_or_invitee_ends_invitation(before, after, "ivy", "ivy@example.com")
  expect not film_rules.crew_or_invitee_ends_invitation(before, after, "mal", "mal@example.com")
}

test "only its crew changes a film's title" {
  renamed = Film { title: "Ladder", rate: :fps_24, starter_id: "eve" }
  expect refusal(each("eve", "dan", "cora"), db => db.films.put("film", renamed)) == ""
  expect refusal(each("lee", "mal"), db => db.films.put("film", renamed))
    .contains("only by its crew")
}

test "whoever starts a film is its starter, and is on it" {
  (starter_id, takes_seat) = (each("mal", "eve"), each(true, false))
  refused = refusal("mal", db => {
    db.films.put("next", Film { title: "Next", rate: :fps_24, starter_id })
    if takes_seat { db.seats.put(("next", "mal"), Seat { part: :editor }) }
    db.addresses.put("mal", "")
  })

  expect if starter_id == "mal" and takes_seat {
    refused == ""
  } else {
    refused.contains("started by its starter")
  }
}

test "only the last person on a film can delete it" {
  expect refusal(each("eve", "lee", "mal"), db => db.films.remove("film")).contains("last person")
}

test "only its crew changes a scene, which lasts as long as its film" {
  renamed = Private("film", Scene { title: "Attic" })
  expect refusal(each("eve", "dan", "cora"), db => db.scenes.put(cellar, renamed)) == ""
  expect refusal(each("lee", "mal"), db => db.scenes.put(cellar, renamed)).contains("its crew")
  expect refusal("eve", db => db.scenes.remove(cellar)).contains("its crew")
}

test "only the editor changes the shots" {
  user = each("eve", "dan", "cora", "lee", "mal")
  refused = recorded_refusal(user, db => db.cuts.put(cellar, Private("film", [shot("door", 40)])))
  expect if user == "eve" { refused == "" } else { refused.contains("only the editor") }
}

test "only the director changes the moments" {
  user = each("eve", "dan", "cora", "lee", "mal")
  refused = recorded_refusal(user, db => db.marks.remove(cellar))
  expect if user == "dan" { refused == "" } else { refused.contains("only the director") }
}

test "only the composer changes the music" {
  user = each("eve", "dan", "cora", "lee", "mal")
  refused = recorded_refusal(user, db => db.cues.put(cellar, Private("film", Cue { tolerance: 9 })))
  expect if user == "cora" { refused == "" } else { refused.contains("only the composer") }
}

test "a moment's shot is never deleted" {
  without_door: Private<List<Shot>> = Private("film", [shot("hall", 50)])
  expect recorded_refusal("eve", db => db.cuts.put(cellar, without_door)).contains("moment's shot")
  elsewhere: Private<List<Mark>> = Private("film", [mark("slam", "attic", 1)])
  expect recorded_refusal("dan", db => db.marks.put(cellar, elsewhere)).contains("moment's shot")
}

test "a scene's history is never rewritten" {
  line = Private("film", Entry { ..by_eve, summary: "added Hall" })
  expect refusal("eve", db => db.history.put(("film", "cellar", "2"), line)) == ""
  expect refusal("eve", db => db.history.put(("film", "cellar", "1"), line))
    .contains("never rewritten")
  expect refusal("eve", db => db.history.remove(("film", "cellar", "1")))
    .contains("never rewritten")
}

test "a new line of history has its writer's own name and part, and the time" {
  (user_id, forged) = each(
    ("mal", by_eve),
    ("mal", Entry { ..by_eve, user_id: "mal" }),
    ("lee", Entry { ..by_eve, user_id: "lee", part: :director }),
    ("dan", Entry { ..by_eve, part: :director }),
    ("dan", Entry { ..by_eve, user_id: "dan" }),
    ("eve", Entry { ..by_eve, time: Moment.epoch() + 1s }),
  )
  expect refusal(user_id, db => db.history.put(("film", "cellar", "2"), Private("film", forged)))
    .contains("line of history")
}

test "a line of history belongs to a scene" {
  expect refusal("eve", db => db.history.put(("film", "attic", "1"), Private("film", by_eve)))
    .contains("line of history")
}

test "each change to a part adds a line to the history" {
  expect refusal("eve", db => db.cuts.put(cellar, Private("film", [shot("door", 40)])))
    .contains("adds a line")
  expect refusal("dan", db => db.marks.remove(cellar)).contains("adds a line")
  expect refusal("cora", db => db.cues.remove(cellar)).contains("adds a line")
}

test "only the editor's changes flag a hit as lost" {
  user = each("eve", "dan", "cora")
  flagged = Scene { title: "Cellar", losses: [Loss { mark_id: "slam", cause: "Eve trimmed it" }] }
  refused = recorded_refusal(user, db => db.scenes.put(cellar, Private("film", flagged)))
  expect if user == "eve" { refused == "" } else { refused.contains("flag a hit") }
}

test "a lost hit's flag only comes or goes with a line of history" {
  flagged = Scene { title: "Cellar", losses: [Loss { mark_id: "slam", cause: "Eve trimmed it" }] }
  expect refusal("eve", db => db.scenes.put(cellar, Private("film", flagged)))
    .contains("comes or goes")

  var before = sample_state()
  before.scenes.put(cellar, Private("film", flagged))
  expect not film_rules.flags_change_on_record(before, sample_state())
}

test "a private row's owner is the film in its key" {
  refusals = [
    refusal("eve", db => db.scenes.put(cellar, Private("other", Scene { title: "Cellar" }))),
    recorded_refusal("eve", db => db.cuts.put(cellar, Private("other", [shot("door", 50)]))),
    recorded_refusal("dan", db => db.marks.put(cellar, Private("other", [
      mark("slam", "door", 20),
    ]))),
    recorded_refusal("cora", db => db.cues.put(cellar, Private("other", Cue {}))),
  ]
  expect refusals.all(refused => refused.contains("owner is the film"))
}

test "no two of a scene's shots or moments have the same id" {
  shots: List<Shot> = [shot("door", 50), shot("hall", 9), shot("door", 40)]
  expect recorded_refusal("eve", db => db.cuts.put(cellar, Private("film", shots)))
    .contains("same id")
  marks: List<Mark> = [mark("slam", "door", 1), mark("slam", "door", 2)]
  expect recorded_refusal("dan", db => db.marks.put(cellar, Private("film", marks)))
    .contains("same id")
}

test "an invitation ends when its sender leaves" {
  expect refusal("dan", db => take_off(edit db, "dan")).contains("sender leaves")
  expect refusal("dan", db => {
    take_off(edit db, "dan")
    db.invitations.remove(("film", "ivy"))
  }) == ""
}

test "a deleted film leaves no rows" {
  spared =
    each("", "seats", "invitations", "requests", "scenes", "cuts", "marks", "cues", "history")
  before = sample_state()
  var after = copy before
  after.films.remove("film")
  if spared != "seats" { _ = after.seats.remove_range(:all) }
  if spared != "invitations" { _ = after.invitations.remove_range(:all) }
  if spared != "requests" { _ = after.requests.remove_range(:all) }
  if spared != "scenes" { _ = after.scenes.remove_range(:all) }
  if spared != "cuts" { _ = after.cuts.remove_range(:all) }
  if spared != "marks" { _ = after.marks.remove_range(:all) }
  if spared != "cues" { _ = after.cues.remove_range(:all) }
  if spared != "history" { _ = after.history.remove_range(:all) }
  expect row_rules.deleted_film_leaves_nothing(before, after) == (spared == "")
}

test "a start finds rows that were saved wrongly before it" {
  before = State {}
  var after = copy before
  after.marks.insert(cellar, Private("film", [mark("slam", "attic", 1)]))
  expect not row_rules.keeps_marked_shots(before, after)
  after.history.insert(("film", "cellar", "1"), Private("other", by_eve))
  expect not row_rules.films_own_their_rows(before, after)
}
