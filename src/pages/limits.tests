// The scene's screen under strain: at its largest, on a phone, and in careless hands.
import calls { Edit }
import test_tabs { css }
import server/scenarios
import ../../share/beats { Cue }
import ../../share/plan { max_marks, Spotting }
import ../../share/shots { Footage, max_length, max_shots }
import ../cut { trim_shot }
import ../main { play }
import ../moments
import ../music { scored_scene }
import ../scenes { empty_scene }
import ./reading { figures, open_scene }

with scenarios, test_tabs

test "the largest scene is scored and ranked, and takes no more moments" {
  set_time_limit(3m)
  play(() => {
    session = empty_scene()
    footage = List.filled_by(max_shots, i => Footage { name: "Shot {i}", length: max_length })
    session.editor.send(Server.cut.add(session.at, footage))
    shots = copy session.plan().shots
    for i in 0..=max_marks {
      spotting = Spotting { label: "Moment {i}", shot_id: shots[max_shots - 1 - i].id, frame: 0 }
      reply = session.director.post_call(Server.moments.add(session.at, spotting))
      expect reply.contains("at most 200 moments") == (i == max_marks)
    }

    // A beat is 12 frames, so every third shot starts on one. They all do at a multiple of 9.
    cue = Cue { slowest: 20, fastest: 300 }
    _ = session.composer.send(Server.music.set(session.at, Edit.of(Cue {}, cue)))
    tab = open_scene(session.composer, session)
    expect figures(tab)[0] == "66 of 200"
    expect tab.texts(css(".ranking .tempo"))[..2] == ["27", "36"]
  })
}

test "each person's screen fits a phone" {
  play(() => {
    session = scored_scene()
    trim_shot(session, "Hall", tail: 6)
    for person in [copy session.editor, copy session.director, copy session.composer] {
      tab = open_scene(person, session)
      tab.resize(360, 740)
      expect not tab.overflows_horizontally(css("html"))
    }
  })
}

test "clicking and typing at random breaks nothing" {
  set_time_limit(3m)
  play(() => {
    session = scored_scene()
    people = [copy session.editor, copy session.director, copy session.composer]
    open_scene(people[each(0..3)], session).run_random_steps(40)
  })
}
