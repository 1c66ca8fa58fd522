// Frames are added to a shot's start. cut.tests has the scene.
import csv
import test_tabs { becomes_true, BrowserTab, css, wait }
import server/scenarios
import ../cut { add_to_start, bell_scene, save_trim, shot_named, trim_shot }
import ../../share/shots { Trim }
import ../history { latest, losses }
import ../main { play }
import ../moments { add_mark, frames }
import ./reading { landings, open_scene, verdicts }

with scenarios, test_tabs

fn begin_marking(tab: BrowserTab, label: Str, shot_id: Str, frame: Str) {
  tab.click("Mark a moment")
  tab.type("What happens", label)
  tab.type("In shot", shot_id)
  tab.type("At frame", frame)
}

test "the new frames are counted from 0, and can be marked and trimmed like any others" {
  play(() => {
    session = bell_scene()
    add_to_start(session, "Door", 12)
    tab = open_scene(session.director, session)
    begin_marking(tab, "Creak", shot_named(session, "Door").id, "8")
    expect tab.texts(css(".hint p")) == [
      "Frames 0 to 111 of this shot are in the cut.",
      "Frame 8 is at 00:00:04:12, a hit (on the beat).",
    ]
    tab.click("Mark it")
    expect tab.texts(css(".place"))[1] == "Door, frame 8"
    expect tab.texts(css(".scene-frame"))[1] == "Frame 108"
    expect landings(tab)[1] == "On the beat Bar 3, beat 2"

    trim_shot(session, "Door", head: 8)
    expect frames(session)[3] == 100
    trim_shot(session, "Door", head: 9)
    expect becomes_true(5s, () => verdicts(tab)[1] == "Trimmed away")
  })
}

test "a shot's own moments get higher numbers, in the hit list, its file and their dialog" {
  play(() => {
    session = bell_scene()
    add_to_start(session, "Stairs", 12)
    add_mark(session, "Step", "Stairs", 5)
    tab = open_scene(session.director, session)
    expect tab.texts(css(".place"))
      == ["Hall, frame 48", "Stairs, frame 5", "Stairs, frame 16", "Stairs, frame 58"]
    tab.click("Download")
    tab.click("Hit list for a spreadsheet")
    expect csv.rows(tab.downloads()[0].body.utf8_lossy(), ',')[3].join("|")
      == "Bulb|No|Stairs|16|00:00:09:00|Bar 5, beat 3|0.00|Hit"
    tab.click("Change Bell")
    expect tab.value("At frame") == "58"
    tab.type("At frame", "52")
    tab.click("Save")
    expect frames(session) == [48, 216, 252, 205]
  })
}

test "choosing another shot keeps the frame's number, whatever was added to either" {
  play(() => {
    session = bell_scene()
    add_to_start(session, "Door", 5)
    add_to_start(session, "Stairs", 12)
    tab = open_scene(session.director, session)
    tab.click("Change Bulb")
    for name in ["Hall", "Stairs", "Door"] {
      tab.type("In shot", shot_named(session, name).id)
      expect tab.value("At frame") == "16"
    }

    tab.click("Save")
    expect tab.texts(css(".place"))[1] == "Door, frame 16" and frames(session)[1] == 116
  })
}

test "a moment that's being marked as frames are added stays on the picture that was chosen" {
  play(() => {
    session = bell_scene()
    tab = open_scene(session.director, session)
    begin_marking(tab, "Creak", shot_named(session, "Door").id, "8")
    if each(true, false) {
      add_to_start(session, "Door", 12)
      expect becomes_true(5s, () => tab.value("At frame") == "20")
      wait(1s)
      tab.click("Mark it")
    } else {
      tab.set_network(:late_request(1s))
      tab.click("Mark it")
      add_to_start(session, "Door", 12)
    }

    wait(10s)
    expect tab.texts(css(".place"))[1] == "Door, frame 20" and frames(session)[3] == 120
  })
}

test "a moment that's being renamed as frames are added isn't moved, and keeps its flag" {
  play(() => {
    session = bell_scene()
    tab = open_scene(session.director, session)
    tab.click("Change Bulb")
    tab.type("What happens", "Pop")
    add_to_start(session, "Stairs", 3)
    expect becomes_true(5s, () => tab.value("At frame") == "7")
    wait(1s)
    tab.click("Save")
    expect latest(session).summary == "changed “Pop”" and losses(session) == ["Pop"]
    expect frames(session) == [48, 207, 249]
  })
}

test "a director who moves a moment on two screens is asked about the number that they'd see" {
  play(() => {
    session = bell_scene()
    add_to_start(session, "Stairs", 12)
    (tab, other) = (open_scene(session.director, session), open_scene(session.director, session))
    tab.click("Change Bulb")
    tab.type("At frame", "20")
    other.click("Change Bulb")
    other.type("At frame", "30")
    other.click("Save")
    wait(5s)
    expect not tab.screen().contains("This changed to")
    tab.click("Save")
    expect tab.is_visible("This changed to frame 30 while you were editing.")
    expect not tab.screen().contains("“18”")
    tab.click("Use theirs")
    expect tab.value("At frame") == "30"
  })
}

test "a moment that's pushed past frame 100,000 is trimmed away, and can still be renamed" {
  play(() => {
    session = bell_scene()
    stairs = shot_named(session, "Stairs")
    save_trim(session, stairs, Trim { ..stairs.trim(), length: 10, add_to_start: 99_990 })
    tab = open_scene(session.director, session)
    tab.click("Change Bell")
    tab.type("What happens", "Chime")
    tab.click("Save")
    expect tab.texts(css(".moment-label"))[2] == "Chime" and verdicts(tab)[2] == "Trimmed away"
    expect tab.texts(css(".place"))[2] == "Stairs, frame 100036"
  })
}
