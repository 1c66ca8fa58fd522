import server/scenarios { wait }
import ../share/plan { max_marks, Spotting }
import ../share/shots { Footage }
import ./cut
import ./main { play }
import ./moments
import ./samples { empty_scene }
import ./sessions { add_shots, every_moment, Session, set_tempo, shot_named }
import ./state { sample_state, Seat }

with scenarios

// Dropping the leader, or putting it back, loses or gains every hit. Their labels come to 64 KB.
fn wordiest_scene() -> Session {
  session = empty_scene()
  add_shots(session, [Footage { name: "Leader", length: 6 }, Footage { name: "Hall", length: 100 }])
  spotting = Spotting {
    label: "🎬".repeat(80),
    shot_id: shot_named(session, "Hall").id,
    original_frame: 6,
  }

  for _ in 0..max_marks {
    session.director.send(Server.moments.add(session.at, spotting))
  }

  set_tempo(session, 120)
  session
}

test "one account can't go on filling the server with lines of history" {
  set_time_limit(3m)
  play(() => {
    session = wordiest_scene()
    leader = shot_named(session, "Leader")
    warned_of = every_moment(session)
    var saved = 0
    while saved < 200 {
      dropping = Server.cut.set_dropped(session.at, leader.id, saved % 2 == 0, warned_of)
      if session.editor.post_call(dropping).status() != 200 { break }
      saved += 1
    }

    // That's 10 MB, less what each line takes besides its labels.
    expect 120 <= saved <= 156

    // Nobody else is held up, and the editor can go on the next day.
    dropping = Server.cut.set_dropped(session.at, leader.id, saved % 2 == 0, warned_of)
    expect session.editor.send(dropping) fails e and e.message.contains("after midnight UTC")
    set_tempo(session, 96)
    wait(15h)
    session.editor.send(dropping)
  })
}

// Whether Eve may make this edit, once she has used up today's allowance.
fn fits_when_spent(make_edit: fn(edit State)) -> Bool {
  now = Moment.epoch()
  var before = sample_state()
  before.usage.put("eve", Usage { day: time.date(now), bytes: daily_allowance })
  var after = copy before
  make_edit(edit after)
  count(before, edit after, "eve", now)
  is_kept(before, after, "eve", now)
}

test "a new row counts, whichever table it's in" {
  key: (Text, Text) = ("sequel", "new")
  expect not fits_when_spent(db => db.films.put("sequel", db.films.all().values()[0]))
  expect not fits_when_spent(db => db.seats.put(key, db.seats.all().values()[0]))
  expect not fits_when_spent(db => db.invitations.put(key, db.invitations.all().values()[0]))
  expect not fits_when_spent(db => db.requests.put(key, db.requests.all().values()[0]))
  expect not fits_when_spent(db => db.scenes.put(key, db.scenes.all().values()[0]))
  expect not fits_when_spent(db => db.cuts.put(key, db.cuts.all().values()[0]))
  expect not fits_when_spent(db => db.marks.put(key, db.marks.all().values()[0]))
  expect not fits_when_spent(db => db.cues.put(key, db.cues.all().values()[0]))
  expect not fits_when_spent(
    db => db.history.put((key.0, key.1, "1"), db.history.all().values()[0])
  )
}

test "someone who has used up their allowance can still take a person off, or remove a row" {
  expect fits_when_spent(db => db.seats.put(("film", "cora"), Seat {
    part: :composer,
    has_left: true,
  }))

  expect fits_when_spent(db => db.invitations.clear())
}
