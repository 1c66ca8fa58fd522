import calls { Edit, Seen }
import server/access_test { Customer }
import server/request_search
import server/scenarios { TestClient, anonymous }
import server/two_worlds
import ../share/beats { Cue }
import ../share/parts { Part }
import ../share/plan { Spotting }
import ../share/shots { Footage, Trim }
import ./account { joined, signed_in }
import ./history
import ./invitations { accept_first, invite }
import ./leaving { holder_id }
import ./main { play }
import ./people { id_of, invited }
import ./requests { ask_about, seen_request, take_off }
import ./samples { change, scored_scene }
import ./scenes { SceneId }
import ./cut
import ./films
import ./moments
import ./music

// This fails if a user can see or change what's another's, or use what's only for staff. It finds
// each export by itself.
test "each route keeps users apart" with scenarios {
  set_time_limit(5m)
  access_test.run(play, set_up_users, [
    :shared("/_calls/account/join"),
    :shared("/_calls/reset/*"),
  ])
}

// This sends generated requests, and fails if one breaks a rule, panics or gets a 500. Each
// seed takes up to a minute, so it tries four of them and not all 128.
test "no request breaks a rule" with scenarios {
  set_time_limit(10m)

  // A replay can't follow a mailed code or a new account's id, so the search never gets these two
  // to save. reset.tests and people.tests have scenes for them.
  unsaved: [Str] = ["POST /_calls/reset/set_password", "POST /_calls/people/withdraw"]
  request_search.run(play, each(0, 1, 2, 3), set_up_users, except: unsaved)
}

// These play a scene twice, changing only a secret, and fail if any route then sends an outsider
// something different.
test "an invitee, a former director and the site's staff can't tell what's in a scene"
    with scenarios {
  set_time_limit(5m)
  two_worlds.run(play, worlds => {
    session = scored_scene()
    (invitee, admin) = (joined("ivy"), signed_in("admin"))
    ask_about(session.editor, session.at.film_id, :composer)
    request = seen_request(session.director, session.at.film_id, :composer)
    session.director.send(Server.leaving.leave(session.at.film_id))
    invite(session.editor, session.at.film_id, :director, "ivy")
    _ = worlds.secretly(
      owner: session.editor,
      outsiders: [copy invitee, copy session.director, copy admin, anonymous()],
      () => session.editor.post_call(Server.cut.add(session.at, [
        Footage { name: "Twist", length: 9 },
      ])),
    )

    _ = invited("una")  // so that a guest chooses a password, with a real code
    invitation_id = first_offer(invitee)
    for outsider in [copy invitee, copy session.director, copy admin, anonymous()] {
      _ = outsider.post_call(Server.invitations.withdraw(session.at.film_id, invitation_id))
      _ = outsider.post_call(Server.requests.agree(request))
      _ = outsider.post_call(Server.requests.decline(request))
      _ = outsider.post_call(Server.requests.withdraw(request))
      _ = outsider.post_call(Server.scenes.rename(session.at, Edit.of("The cellar", "Attic")))
      _ = outsider.post_call(Server.scenes.one(session.at))
      _ = outsider.post_call(Server.history.page(session.at, ""))
    }
  })
}

test "only staff can tell what a member's email address is" with scenarios {
  set_time_limit(5m)
  two_worlds.run(play, worlds => {
    (admin, (bo, _)) = (signed_in("admin"), invited("bo"))
    _ = worlds.secretly_either(
      owner: admin,
      outsiders: [bo, anonymous()],
      () => admin.post_call(Server.people.invite("Ann", "ann@example.com", :member)),
      () => admin.post_call(Server.people.invite("Ann", "amy@example.com", :member)),
    )

    // Bo works on films of his own, and invites both addresses to one.
    (cutting, scoring) = (own_scene(bo, :editor), own_scene(bo, :composer))
    invite(bo, cutting.film_id, :director, "ann")
    invite(bo, cutting.film_id, :composer, "amy")
    bo.send(Server.cut.add(cutting, [Footage { name: "Hall", length: 50 }]))
    hall = copy bo.send(Server.scenes.one(cutting)).plan.shots[0]
    shorter = Edit.of(hall.trim(), Trim { ..hall.trim(), tail: 5 })
    _ = bo.send(Server.cut.trim(cutting, hall.id, shorter, []))
    _ = bo.send(Server.music.set(scoring, Edit.of(Cue {}, Cue { tempo: 90 })))
    for outsider in [copy bo, anonymous()] {
      _ = outsider.post_call(Server.history.page(cutting, ""))
    }
  })
}

fn own_scene(person: TestClient, part: Part) -> SceneId {
  film_id = person.send(Server.films.start("Solo", :fps_24, part))
  SceneId { film_id, scene_id: person.send(Server.scenes.add(film_id, "Opening")) }
}

// List what a lower role may use after `except`, so that a route that's added later is refused too.
const only_for_admins = """
  /_calls/people/* except /_calls/people/list /_calls/people/invite /_calls/people/withdraw
  /_calls/people/set_disabled
  """

// This is called for each of two crews, on one server. If the test can't make an export work, it
// prints a line to add here, and a release waits for that. A request that works only once has to
// come after the leavers have joined. Their own acceptance can't, so leaving.tests tries that.
fn set_up_users(name: Str) -> Customer {
  (editor, director, composer) = (joined(name), joined("dir-{name}"), joined("com-{name}"))

  // Signing out and a new password each end a session, so this one has no part in the rest.
  expect joined("new-{name}").post("/_calls/sign_out", "").status() == 204
  careful = with_changed_password(signed_in("new-{name}"))

  (signed_out, admin, (clerk, clerk_id)) =
    (joined("old-{name}"), signed_in("admin"), invited("clerk-{name}"))
  expect signed_out.post("/_calls/sign_out", "").status() == 204
  admin.send(Server.people.set_role(clerk_id, :staff))

  // Staff disable this one.
  (retired, retired_id) = invited("retired-{name}", :staff)
  disabling = Server.people.set_disabled(retired_id, true)

  film_id = director.send(Server.films.start("Film {name}", :fps_24, :director))
  invite(director, film_id, :editor, name)
  invite(director, film_id, :composer, "com-{name}")
  accept_first(editor)
  accept_first(composer)

  // The one who agrees isn't among `people`, or the test would have them agree early.
  (leaver, seconder) = (joined("left-{name}"), joined("yes-{name}"))
  sequel_id = director.send(Server.films.start("Sequel {name}", :fps_24, :director))
  invite(director, sequel_id, :composer, "left-{name}")
  invite(director, sequel_id, :editor, "yes-{name}")
  accept_first(leaver)
  accept_first(seconder)
  ask_about(director, sequel_id, :composer)
  dismissing = Server.requests.ask(sequel_id, holder_id(seconder, sequel_id, :composer))
  fill_scene(name, film_id, editor, director, composer)
  ask_about(editor, film_id, :composer)
  editor.send(Server.requests.withdraw(seen_request(editor, film_id, :composer)))
  ask_about(editor, film_id, :composer)
  director.send(Server.requests.decline(seen_request(director, film_id, :composer)))

  // In another, an invitation is ended in each way. Someone is taken off, and invited back.
  short_id = editor.send(Server.films.start("Short {name}", :fps_24, :editor))
  invite(editor, short_id, :director, "dir-{name}")
  editor.send(Server.invitations.withdraw(short_id, first_offer(director)))
  invite(editor, short_id, :director, "dir-{name}")
  director.send(Server.invitations.decline(short_id, first_offer(director)))
  invite(editor, short_id, :director, "dir-{name}")
  accept_first(director)
  invite(editor, short_id, :composer, "com-{name}")
  accept_first(composer)
  take_off(editor, director, short_id, :composer)
  invite(editor, short_id, :composer, "com-{name}")

  // The search doesn't always replay an invitation, so it gets music on a film that needs none.
  scrapped = own_scene(editor, :composer)
  _ = editor.send(Server.music.set(scrapped, Edit.of(Cue {}, Cue { tempo: 96 })))
  _ = editor.send(Server.scenes.rename(scrapped, Edit.of("Opening", "Ending {name}")))
  editor.send(Server.scenes.set_aside(scrapped, true))
  editor.send(Server.leaving.delete_film(scrapped.film_id))

  for late in ["late-{name}", "later-{name}"] {
    admin.send(Server.people.invite(late, "{late}@example.com", :member))
  }

  admin.send(Server.people.set_disabled(id_of(admin, "later-{name}"), true))
  admin.send(Server.people.withdraw(id_of(admin, "late-{name}")))

  Customer {
    people: [copy editor, copy director, copy composer, careful],
    staff: [copy admin, copy clerk],
    staff_only: ["/_calls/people/*"],
    refused: [(signed_out, "/_calls/account/my_name"), (clerk, only_for_admins)],
    leavers: [(leaver, seconder.new_call(dismissing)), (retired, admin.new_call(disabling))],
  }
}

fn with_changed_password(client: TestClient) -> TestClient {
  client.with_login(client.post_call(Server.account.change_password("a-password", "a-password")))
}

fn first_offer(invitee: TestClient) -> Text { copy invitee.send(Server.invitations.mine())[0].id }

fn fill_scene(
  name: Str,
  film_id: Str,
  editor: TestClient,
  director: TestClient,
  composer: TestClient,
) {
  at = SceneId { film_id, scene_id: editor.send(Server.scenes.add(film_id, "Scene {name}")) }
  _ = editor.send(Server.scenes.list(film_id))
  footage = Footage { name: "Shot {name}", length: 50 }
  editor.send(Server.cut.add(at, [footage, footage, footage]))
  shots = copy editor.send(Server.scenes.one(at)).plan.shots
  shot_id = copy shots[0].id
  recut = Edit.of(shots[0].trim(), Trim { ..shots[0].trim(), tail: 5, add_to_start: 3 })
  _ = editor.send(Server.cut.trim(at, shot_id, recut, []))
  editor.send(Server.cut.move(at, shot_id, shots[2].id))
  editor.send(Server.cut.delete(at, Seen.of(shots[1])))
  editor.send(Server.cut.set_dropped(at, shots[2].id, true, []))
  spotting = Spotting { label: "Moment {name}", shot_id, original_frame: 12 }
  for _ in 0..3 { director.send(Server.moments.add(at, spotting)) }
  marks = copy director.send(Server.scenes.one(at)).plan.marks
  moving = Edit.of(spotting, Spotting { ..spotting, original_frame: 24 })
  _ = director.send(Server.moments.change(at, marks[0].id, moving))
  director.send(Server.moments.delete(at, Seen.of(marks[1])))
  cue = Cue { tempo: 90, changes: [change(4, 96), change(8, 100)], last_beat: 12 }
  _ = composer.send(Server.music.set(at, Edit.of(Cue {}, cue)))
}
