import test_tabs { css, wait }
import server/scenarios
import ../main { play }
import ../samples { bell_scene, cut_scene, empty_scene, scored_scene }
import ../sessions { latest, set_dropped, shot_named, trim_shot }
import ./screens { figures, landings, open_moment, open_scene, verdicts }

with scenarios, test_tabs

test "the director marks a moment, and is told where it will land" {
  play(() => {
    session = scored_scene()
    tab = open_scene(session.director, session)
    tab.click("Mark a moment")
    tab.type("What happens", "Cat jumps")
    tab.type("In shot", shot_named(session, "Door").id)
    tab.type("At frame", "46")
    tab.click(css("dialog [type=checkbox]"))
    expect tab.texts(css(".hint p")) == [
      "Frames 0 to 59 of this shot are in the cut.",
      "Frame 46 is at 00:00:06:02, a hit (2.00 after).",
    ]
    tab.click("Mark it")
    expect tab.texts(css(".moment-label"))[3] == "Cat jumps"
    expect figures(tab)[..2] == ["4 of 5", "2 of 2"]
  })
}

test "a frame that no shot can have is refused, and what was typed stays" {
  play(() => {
    session = cut_scene()
    tab = open_scene(session.director, session)
    tab.click("Mark a moment")
    tab.type("What happens", "Slam")
    (typed, reason) = each(
      ("-1", "Enter a whole number from 0 to 100,000."),
      ("100001", "Enter a whole number from 0 to 100,000."),
      ("1.5", "Enter a whole number."),
      ("", "This is required."),
    )

    tab.type("At frame", typed)
    tab.click("Mark it")
    expect tab.texts(css(".field-error")) == [reason]
    expect tab.value("At frame") == typed and session.plan().marks.is_empty()
  })
}

test "a click on the timeline marks the frame of the untrimmed shot that's there" {
  play(() => {
    session = cut_scene()
    trim_shot(session, "Door", head: 20)
    tab = open_scene(session.director, session)
    tracks = tab.bounding_box(css(".tracks"))
    tab.point_at(css(".tracks"), tracks.width * 105.5 / 220.0, 130.0)
    tab.pointer_down()
    tab.pointer_up()
    tab.type("What happens", "Slam")
    tab.click("Mark it")
    expect tab.texts(css(".place")) == ["Door, frame 25"]
  })
}

test "a moment that's trimmed away while it's being marked is refused, with the reason" {
  play(() => {
    session = cut_scene()
    tab = open_scene(session.director, session)
    tab.click("Mark a moment")
    tab.type("What happens", "She looks")
    tab.type("At frame", "95")
    tab.set_network(:late_request(2s))
    tab.click("Mark it")
    trim_shot(session, "Hall", tail: 6)
    wait(10s)
    expect tab.is_visible("Only frames 0 to 93 of “Hall” are in the cut.")
    expect tab.value("What happens") == "She looks" and session.plan().marks.is_empty()
  })
}

test "a typed frame lasts while its shot is dropped, and is saved once that's put back" {
  play(() => {
    session = bell_scene()
    tab = open_moment(session, "Bulb")
    tab.type("At frame", "16")
    set_dropped(session, "Stairs", true)
    wait(5s)
    tab.click("Save")
    expect tab.is_visible("The editor has dropped “Stairs” from the cut.")
    expect tab.value("At frame") == "16"
    set_dropped(session, "Stairs", false)
    wait(5s)
    tab.click("Save")
    expect landings(tab)[1] == "On the beat Bar 5, beat 3"
    expect latest(session).summary == "moved “Bulb” to frame 16 of “Stairs”"
  })
}

test "the director brings a trimmed moment back into the cut, and deletes another" {
  play(() => {
    session = scored_scene()
    trim_shot(session, "Hall", tail: 6)
    tab = open_moment(session, "She looks")
    tab.type("At frame", "84")
    tab.click("Save")
    tab.click("Change Door slams")
    tab.click("Delete")
    tab.click("Delete it")
    expect verdicts(tab) == ["Hit", "Hit", "Hit"] and tab.count(css("dialog, .losses")) == 0
  })
}

test "there's nothing to mark until there are shots" {
  play(() => {
    session = empty_scene()
    expect open_scene(session.director, session).is_disabled("Mark a moment")
  })
}
