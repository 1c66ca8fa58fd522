// Frames are added to a shot's start.
import csv
import test_tabs { becomes_true, BrowserTab, css, wait }
import server/scenarios { kill, start }
import ../../share/beats { Cue }
import ../../share/shots { Trim }
import ../main { play }
import ../samples { bell_scene }
import ../sessions {
  add_mark, add_to_start, frames, latest, losses, save_trim, Session, set_music, shot_named,
  trim_shot,
}
import ./screens { begin_adding, figures, landings, open_moment, open_scene, preview, verdicts }

with scenarios, test_tabs

// ## The editor's form

fn lengths(session: Session) -> List<Int> {
  session.plan().shots.map(shot => Int(shot.footage.length))
}

test "the editor sees what an addition would lose, and once it's saved everyone is told" {
  play(() => {
    session = bell_scene()
    director = open_scene(session.director, session)
    tab = begin_adding(session, "Door", "6")
    expect preview(tab)
      == ["Leaves 106 frames in the cut", "Loses 1 hit: Bulb", "Gains 1 hit: Bell"]
    wait(15s)
    expect verdicts(tab) == ["Hit", "Lost", "Hit"] and verdicts(director) == ["Hit", "Hit", "Miss"]
    tab.click("Save")
    if each(false, true) {
      kill()
      start([])
    }

    director.reload()
    expect session.plan().length() == 406 and figures(director)[3] == "00:00:16:22"
    expect verdicts(director) == ["Hit", "Lost", "Hit"]
    expect landings(director)[1..] == ["6.00 before Bar 5, beat 3", "On the beat Bar 6, beat 2"]
    expect director.texts(css(".losses p"))
      == ["Eve added 6 frames to the start of “Door”, which lost:"]
    line = latest(session)
    expect line.summary == "added 6 frames to the start of “Door”"
    expect line.lost == ["Bulb"] and line.gained == ["Bell"]
  })
}

test "frames can be added again, on top of the new full length" {
  play(() => {
    session = bell_scene()
    tab = begin_adding(session, "Door", "12")
    expect preview(tab) == ["Leaves 112 frames in the cut", "Keeps every hit"]
    tab.click("Save")
    tab.click("Trim Door")
    expect tab.value("Full length") == "112" and tab.value("Add to start") == "0"
    tab.type("Add to start", "12")
    tab.click("Save")
    expect lengths(session) == [100, 124, 200] and landings(tab)[1] == "On the beat Bar 5, beat 4"
  })
}

test "Add to start is 0 whenever the form opens, even if it was left unsaved" {
  play(() => {
    session = bell_scene()
    tab = begin_adding(session, "Door", "12")
    match each("cancel", "reload", "back") {
      "cancel" => tab.click("Cancel")
      "reload" => tab.reload()
      else => {
        tab.click("Films")
        tab.back()
      }
    }

    tab.click("Trim Door")
    wait(5s)
    expect tab.value("Add to start") == "0" and lengths(session) == [100, 100, 200]
  })
}

test "the trims that share an addition's save can use its frames" {
  play(() => {
    session = bell_scene()
    tab = begin_adding(session, "Door", "12")
    tab.type("Trim from end", "112")
    tab.click("Save")
    expect tab.has_text(css("#trim"), "Leave at least one frame")
    tab.type("Trim from end", "111")
    expect preview(tab)[0] == "Leaves 1 frame in the cut"
    tab.click("Save")
    expect lengths(session) == [100, 112, 200] and session.plan().length() == 301
  })
}

test "the editor is warned of a shot's own hit, even if its full length comes out the same" {
  play(() => {
    session = bell_scene()
    tab = begin_adding(session, "Hall", "6")
    tab.type("Full length", "94")
    expect preview(tab) == ["Leaves 100 frames in the cut", "Loses 1 hit: Key"]
    expect tab.texts(css(".place"))[0] == "Hall, frame 54"
    tab.click("Save")
    expect losses(session) == ["Key"] and frames(session) == [54, 204, 246]
  })
}

test "an addition that the full length takes back keeps every hit, and its line says all of that" {
  play(() => {
    session = bell_scene()
    tab = begin_adding(session, "Door", "6")
    tab.type("Full length", "94")
    expect preview(tab) == ["Leaves 100 frames in the cut", "Keeps every hit"]
    tab.click("Save")
    expect frames(session) == [48, 204, 246]
    expect latest(session).summary.split_text("; ").list() == [
      "added 6 frames to the start of “Door”",
      "trimmed “Door” to 100 frames",
      "kept the full length of “Door” at 100 frames",
    ]
  })
}

test "the trims that are offered to keep every hit count the frames being added, and keep them" {
  play(() => {
    session = bell_scene()
    tab = begin_adding(session, "Hall", "18")
    expect tab.texts(css(".advice button")) == ["4 from the start"]
    tab.click("4 from the start")
    expect preview(tab) == ["Leaves 114 frames in the cut", "Keeps every hit"]
    expect tab.value("Add to start") == "18" and tab.value("Full length") == "100"
    tab.click("Save")
    expect lengths(session) == [118, 100, 200] and losses(session).is_empty()
  })
}

test "a bad number of frames to add is refused with the reason, and the most that fit are taken" {
  play(() => {
    session = bell_scene()
    (typed, reason) = each(
      ("-1", "Enter a whole number from 0 to 100,000."),
      ("1.5", "Enter a whole number."),
      ("99901", "A shot can't pass 100,000 frames"),
    )

    tab = begin_adding(session, "Door", typed)
    tab.click("Save")
    expect tab.has_text(css("#trim"), reason) and lengths(session) == [100, 100, 200]
    tab.type("Add to start", "99900")
    tab.click("Save")
    expect lengths(session) == [100, 100_000, 200]
  })
}

test "frames are added once, whatever the network does" {
  play(() => {
    session = bell_scene()
    tab = begin_adding(session, "Door", "12")
    tab.set_network(each(:lost_request(1), :lost_reply(1), :late_reply(5s), :repeat(5s)))
    tab.click("Save")
    wait(45s)
    expect lengths(session) == [100, 112, 200] and tab.count(css("#trim")) == 0
  })
}

test "if no reply ever comes, the form stays open only if its frames weren't added" {
  play(() => {
    session = bell_scene()
    tab = begin_adding(session, "Door", "12")
    is_saved = each(true, false)
    tab.set_network(if is_saved { :lost_reply(1000) } else { :lost_request(1000) })
    tab.click("Save")
    wait(1m)
    tab.set_network(:ok)
    wait(1m)
    expect tab.is_visible("Add to start") == not is_saved
    if not is_saved { tab.click("Save") }
    expect lengths(session) == [100, 112, 200]
  })
}

// The page can't tell the other screen's save from its own, turning up late.
test "of the saves that are in doubt, only an addition closes its form by turning up" {
  play(() => {
    session = bell_scene()
    tab = begin_adding(session, "Door", "12")
    tab.set_network(:lost_request(1000))
    tab.click("Save")
    wait(90s)
    tab.type("Add to start", "0")
    tab.type("Trim from end", "5")
    tab.click("Save")
    wait(90s)
    tab.set_network(:ok)
    is_addition = each(true, false)
    if is_addition {
      add_to_start(session, "Door", 12)
    } else {
      trim_shot(session, "Door", tail: 5)
    }

    wait(1m)
    expect tab.is_visible("Add to start") == not is_addition
  })
}

test "a screen that hasn't heard of an addition is refused its own, and shown the new length" {
  play(() => {
    session = bell_scene()
    tab = begin_adding(session, "Door", "6")
    tab.set_network(:offline)
    add_to_start(session, "Door", 12)
    tab.click("Save")
    expect tab.value("Full length") == "100"
    tab.set_network(:ok)
    wait(30s)
    expect tab.has_text(css("#trim"), "That didn't go through")
      and lengths(session) == [100, 112, 200]
    expect tab.value("Full length") == "112" and preview(tab)[0] == "Leaves 118 frames in the cut"
  })
}

test "a new first tempo keeps an addition's flag only if the music has an end" {
  play(() => {
    session = bell_scene()
    (has_end, field, typed, flagged) = each(
      (true, "Tempo (BPM)", "121", 1),
      (true, "Tolerance", "1", 0),
      (false, "Tempo (BPM)", "121", 0),
    )

    if has_end { set_music(session, Cue { last_beat: 28 }) }
    add_to_start(session, "Door", 6)
    tab = open_scene(session.composer, session)
    tab.type(field, typed)
    tab.click("Save music")
    expect losses(session).size == flagged and (verdicts(tab)[1] == "Lost") == (flagged == 1)
    if typed == "121" { expect landings(tab)[1] == "4.21 before Bar 5, beat 3" }
  })
}

// ## The director's moments

fn begin_marking(tab: BrowserTab, label: Str, shot_id: Str, frame: Str) {
  tab.click("Mark a moment")
  tab.type("What happens", label)
  tab.type("In shot", shot_id)
  tab.type("At frame", frame)
}

test "the new frames are counted from 0, and can be marked and trimmed like any others" {
  play(() => {
    session = bell_scene()
    add_to_start(session, "Door", 12)
    tab = open_scene(session.director, session)
    begin_marking(tab, "Creak", shot_named(session, "Door").id, "8")
    expect tab.texts(css(".hint p")) == [
      "Frames 0 to 111 of this shot are in the cut.",
      "Frame 8 is at 00:00:04:12, a hit (on the beat).",
    ]
    tab.click("Mark it")
    expect tab.texts(css(".place"))[1] == "Door, frame 8"
    expect tab.texts(css(".scene-frame"))[1] == "Frame 108"
    expect landings(tab)[1] == "On the beat Bar 3, beat 2"

    trim_shot(session, "Door", head: 8)
    expect frames(session)[3] == 100
    trim_shot(session, "Door", head: 9)
    expect becomes_true(5s, () => verdicts(tab)[1] == "Trimmed away")
  })
}

test "a shot's own moments get higher numbers, in the hit list, its file and their dialog" {
  play(() => {
    session = bell_scene()
    add_to_start(session, "Stairs", 12)
    add_mark(session, "Step", "Stairs", 5)
    tab = open_scene(session.director, session)
    expect tab.texts(css(".place"))
      == ["Hall, frame 48", "Stairs, frame 5", "Stairs, frame 16", "Stairs, frame 58"]
    tab.click("Download")
    tab.click("Hit list for a spreadsheet")
    expect csv.rows(tab.downloads()[0].body.utf8_lossy(), ',')[3].join("|")
      == "Bulb|No|Stairs|16|00:00:09:00|Bar 5, beat 3|0.00|Hit"
    tab.click("Change Bell")
    expect tab.value("At frame") == "58"
    tab.type("At frame", "52")
    tab.click("Save")
    expect frames(session) == [48, 216, 252, 205]
  })
}

test "choosing another shot keeps the frame's number, whatever was added to either" {
  play(() => {
    session = bell_scene()
    add_to_start(session, "Door", 5)
    add_to_start(session, "Stairs", 12)
    tab = open_moment(session, "Bulb")
    for name in ["Hall", "Stairs", "Door"] {
      tab.type("In shot", shot_named(session, name).id)
      expect tab.value("At frame") == "16"
    }

    tab.click("Save")
    expect tab.texts(css(".place"))[1] == "Door, frame 16" and frames(session)[1] == 116
  })
}

test "a moment that's being marked as frames are added stays on the picture that was chosen" {
  play(() => {
    session = bell_scene()
    tab = open_scene(session.director, session)
    begin_marking(tab, "Creak", shot_named(session, "Door").id, "8")
    if each(true, false) {
      add_to_start(session, "Door", 12)
      expect becomes_true(5s, () => tab.value("At frame") == "20")
      wait(1s)
      tab.click("Mark it")
    } else {
      tab.set_network(:late_request(1s))
      tab.click("Mark it")
      add_to_start(session, "Door", 12)
    }

    wait(10s)
    expect tab.texts(css(".place"))[1] == "Door, frame 20" and frames(session)[3] == 120
  })
}

test "a moment that's being renamed as frames are added isn't moved, and keeps its flag" {
  play(() => {
    session = bell_scene()
    tab = open_moment(session, "Bulb")
    tab.type("What happens", "Pop")
    add_to_start(session, "Stairs", 3)
    expect becomes_true(5s, () => tab.value("At frame") == "7")
    wait(1s)
    tab.click("Save")
    expect latest(session).summary == "renamed “Bulb” to “Pop”" and losses(session) == ["Pop"]
    expect frames(session) == [48, 207, 249]
  })
}

test "a director who moves a moment on two screens is asked about the number that they'd see" {
  play(() => {
    session = bell_scene()
    add_to_start(session, "Stairs", 12)
    (tab, other) = (open_scene(session.director, session), open_scene(session.director, session))
    tab.click("Change Bulb")
    tab.type("At frame", "20")
    other.click("Change Bulb")
    other.type("At frame", "30")
    other.click("Save")
    wait(5s)
    expect not tab.screen().contains("This changed to")
    tab.click("Save")
    expect tab.is_visible("This changed to frame 30 while you were editing.")
    expect not tab.screen().contains("“18”")
    tab.click("Use theirs")
    expect tab.value("At frame") == "30"
  })
}

test "a moment that's pushed past frame 100,000 is trimmed away, and can still be renamed" {
  play(() => {
    session = bell_scene()
    stairs = shot_named(session, "Stairs")
    save_trim(session, stairs, Trim { ..stairs.trim(), length: 10, add_to_start: 99_990 })
    tab = open_moment(session, "Bell")
    tab.type("What happens", "Chime")
    tab.click("Save")
    expect tab.texts(css(".moment-label"))[2] == "Chime" and verdicts(tab)[2] == "Trimmed away"
    expect tab.texts(css(".place"))[2] == "Stairs, frame 100036"
  })
}
