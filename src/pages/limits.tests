// The scene's screen under strain: at its largest, on a phone, and in careless hands.
import test_tabs { becomes_true, css }
import server/scenarios
import ../../share/beats { Cue, Hundredths }
import ../../share/plan { max_marks, Spotting }
import ../../share/shots { Footage, max_length, max_shots }
import ../main { play }
import ../moments
import ../samples { change, empty_scene, scored_scene, slowed, stair_scene }
import ../sessions { add_mark, add_shots, Session, set_music, trim_shot }
import ./screens { figures, open_scene, open_trim }

with scenarios, test_tabs

test "the largest scene is scored and ranked, and takes no more moments" {
  set_time_limit(3m)
  play(() => {
    session = empty_scene()
    footage = List.filled_by(max_shots, i => Footage { name: "Shot {i}", length: max_length })
    add_shots(session, footage)
    shots = copy session.plan().shots
    for i in 0..=max_marks {
      spotting = Spotting {
        label: "Moment {i}",
        shot_id: shots[max_shots - 1 - i].id,
        original_frame: 0,
      }

      reply = session.director.post_call(Server.moments.add(session.at, spotting))
      expect reply.contains("at most 200 moments") == (i == max_marks)
    }

    // A beat is 12 frames, so every third shot starts on one. They all do at a multiple of 9.
    set_music(session, Cue { slowest: 20, fastest: 300 })
    tab = open_scene(session.composer, session)
    expect figures(tab)[0] == "66 of 200"
    expect tab.texts(css(".ranking .tempo"))[..2] == ["27", "36"]
  })
}

// Ten minutes at 23.976, with 30 tempos that have little in common.
fn busiest_scene() -> Session {
  session = empty_scene(:fps_23_976)
  footage = List.filled_by(max_shots, i => Footage { name: "Shot {i}", length: 48 })
  add_shots(session, footage)
  shots = copy session.plan().shots
  for i in 0..max_marks {
    spotting = Spotting {
      label: "Moment {i}",
      shot_id: shots[i * 3 / 2].id,
      original_frame: i * 7 % 48,
    }

    session.director.send(Server.moments.add(session.at, spotting))
  }

  changes = List.filled_by(30, i => change(32 * (i + 1), Hundredths.units(9001 + 67 * i)))
  set_music(session, Cue { slowest: 20, fastest: 300, changes, last_beat: 1000 })
  session
}

// `stet profile` on this test times each key.
test "200 moments are ranked and scored through 30 changes as the music and a trim are typed" {
  set_time_limit(3m)
  play(() => {
    session = busiest_scene()
    tab = open_scene(session.composer, session)
    for tempo in ["97", "98", "99"] {
      // This isn't the section that's ranked, so every row changes.
      tab.type("Tempo from bar 9, beat 1", tempo)
      expect figures(tab)[0].ends_with("of 200")
    }

    expect tab.count(css(".tempo-mark")) == 32
    best = copy tab.texts(css(".ranking .tempo"))[0]
    tab.click("Try {best}")
    expect figures(tab)[0] == tab.texts(css(".hit-count"))[0]
    tab.click(css("tr:nth-child(1 of :has(.verdict-miss)) .result button"))
    expect tab.has_text(css("dialog"), "over 30 tempo changes")

    editors = open_trim(session, "Shot 0")
    for frames in ["5", "6", "7"] {
      editors.type("Trim from end", frames)
      expect editors.has_text(css(".impact"), "Loses")
    }

    for frames in ["3", "30", "99952"] {
      editors.type("Add to start", frames)
      expect editors.has_text(css(".impact"), "Loses")
    }

    editors.click("Save")
    expect session.plan().shots[0].footage.length == max_length
  })
}

test "the changes, a catch and a section's ranking fit a phone" {
  play(() => {
    session = stair_scene()
    set_music(session, Cue { changes: [change(2, 118.25), change(4000, 100.8)], last_beat: 9999 })
    tab = open_scene(session.composer, session)
    tab.resize(360, 740)
    for box in ["html", ".changes", "aside"] { expect not tab.overflows_horizontally(css(box)) }
    (ranking, panel) = (tab.bounding_box(css(".ranking thead")), tab.bounding_box(css("aside")))
    expect ranking.x + ranking.width <= panel.x + panel.width
    for opener in ["Catch Slam", "Add a tempo change"] {
      tab.click(opener)
      expect not tab.overflows_horizontally(css("dialog"))
      tab.click("Cancel")
    }
  })
}

test "each person's screen fits a phone" {
  play(() => {
    session = scored_scene()
    trim_shot(session, "Hall", tail: 6)
    for person in [copy session.editor, copy session.director, copy session.composer] {
      tab = open_scene(person, session)
      tab.resize(360, 740)
      expect not tab.overflows_horizontally(css("html"))
    }
  })
}

test "the trim form fits a phone, with what an addition would lose" {
  play(() => {
    session = scored_scene()
    tab = open_scene(session.editor, session)
    tab.resize(360, 740)
    tab.click("Trim Hall")
    tab.type("Add to start", "99894")
    for box in ["html", "#trim"] { expect not tab.overflows_horizontally(css(box)) }
  })
}

test "the question about a drop fits a phone, with a refusal that names a long moment" {
  play(() => {
    session = scored_scene()
    tab = open_scene(session.editor, session)
    tab.resize(360, 740)
    for label in ["Trim Hall", "Drop from the cut"] { tab.click(label) }
    tab.set_network(:offline)
    tab.click("Drop it")
    add_mark(session, "W".repeat(80), "Hall", 12)
    tab.set_network(:ok)
    expect becomes_true(20s, () => tab.has_text(css("dialog"), "That wasn't saved"))
    expect not tab.overflows_horizontally(css("dialog"))
  })
}

test "clicking and typing at random breaks nothing" {
  set_time_limit(3m)
  play(() => {
    session = scored_scene()
    people = [copy session.editor, copy session.director, copy session.composer]
    open_scene(people[each(0..3)], session).run_random_steps(40)
  })
}

test "nor does it when the music has a change and an end" {
  set_time_limit(3m)
  play(() => {
    session = stair_scene()
    set_music(session, Cue { ..slowed(), last_beat: 11 })
    open_scene(session.composer, session).run_random_steps(60)
  })
}
