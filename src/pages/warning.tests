// The others change the scene while the editor is deciding on a trim or a drop.
import test_tabs { BrowserTab, css, wait }
import server/scenarios
import ../../share/beats { Cue }
import ../main { play }
import ../samples { bell_scene }
import ../sessions { add_mark, latest, losses, set_music, shot_named }
import ./screens { begin_adding, landings, open_trim, press_late, verdicts }

with scenarios, test_tabs

test "an addition that the composer's new music makes costly is refused, and can be saved again" {
  play(() => {
    session = bell_scene()
    tab = begin_adding(session, "Door", "12")
    expect tab.texts(css(".impact li")) == ["Keeps every hit"]
    press_late(tab, "Save", () => set_music(session, Cue { tempo: 150, tolerance: 3 }))
    expect shot_named(session, "Door").kept() == 100 and losses(session).is_empty()
    expect latest(session).part == :composer and tab.value("Add to start") == "12"
    expect tab.texts(css("#trim .form-error"))
      == ["That wasn't saved, because it would now lose Bulb. You can still go ahead."]
    expect tab.texts(css(".impact li")) == ["Loses 1 hit: Bulb", "Gains 1 hit: Bell"]

    tab.click("Save")
    expect shot_named(session, "Door").kept() == 112 and losses(session) == ["Bulb"]
    expect landings(tab)[1] == "4.80 before Bar 6, beat 4"
  })
}

test "a new meter doesn't hold up an addition" {
  play(() => {
    session = bell_scene()
    tab = begin_adding(session, "Door", "12")
    press_late(tab, "Save", () => set_music(session, Cue { beats_per_bar: 3 }))
    expect shot_named(session, "Door").kept() == 112 and tab.count(css("#trim")) == 0
  })
}

test "a new moment holds up a trim only if it's a hit that the trim would lose" {
  play(() => {
    session = bell_scene()
    (frame, is_refused) = each((92, true), (8, false), (98, false))
    tab = open_trim(session, "Door")
    tab.type("Trim from end", "12")
    press_late(tab, "Save", () => add_mark(session, "Slam", "Door", frame))
    expect shot_named(session, "Door").kept() == if is_refused { 100 } else { 88 }
    expect tab.is_visible("Loses 1 hit: Slam") == is_refused and losses(session).is_empty()
  })
}

test "the question about a drop names a hit that's marked while it's open or on its way" {
  play(() => {
    session = bell_scene()
    tab = open_trim(session, "Door")
    tab.click("Drop from the cut")
    expect tab.has_text(css("dialog"), "That will lose Bulb.")
    if each(true, false) {
      add_mark(session, "Slam", "Door", 8)
      wait(30s)
    } else {
      press_late(tab, "Drop it", () => add_mark(session, "Slam", "Door", 8))
      expect tab.has_text(css("dialog"), "That wasn't saved")
    }

    expect not shot_named(session, "Door").is_dropped
    expect tab.has_text(css("dialog"), "That will lose Bulb, Slam.")
    tab.click("Drop it")
    expect losses(session) == ["Bulb", "Slam"] and tab.count(css("dialog, #trim")) == 0
  })
}

test "a drop takes a trim that was begun with it, and says nothing of losing that" {
  play(() => {
    session = bell_scene()
    tab = open_trim(session, "Door")
    tab.type("Trim from end", "7")
    tab.click("Drop from the cut")
    tab.click("Cancel")
    expect tab.value("Trim from end") == "7"
    tab.click("Drop from the cut")
    tab.click("Drop it")
    expect shot_named(session, "Door").is_dropped and tab.texts(css("#notices")).join("") == ""
  })
}

test "an addition that's refused names just the hit that wasn't shown, and another can be saved" {
  play(() => {
    session = bell_scene()
    tab = begin_adding(session, "Door", "6")
    expect tab.is_visible("Loses 1 hit: Bulb")
    press_late(tab, "Save", () => add_mark(session, "Step", "Stairs", 16))
    expect tab.is_visible("Loses 2 hits: Bulb, Step")
    expect tab.texts(css("#trim .form-error"))
      == ["That wasn't saved, because it would now lose Step. You can still go ahead."]
    tab.type("Add to start", "12")
    expect tab.texts(css(".impact li")) == ["Keeps every hit"]
    tab.click("Save")
    expect shot_named(session, "Door").kept() == 112 and losses(session).is_empty()
  })
}

test "a drop leaves out an unsaved addition, and putting the shot back flags a hit with no question" {
  play(() => {
    session = bell_scene()
    tab = begin_adding(session, "Door", "6")
    for label in ["Drop from the cut", "Drop it"] { tab.click(label) }
    expect verdicts(tab) == ["Hit", "Lost", "Hit"]
    expect landings(tab)[1..] == ["4.00 before Bar 3, beat 2", "2.00 after Bar 4, beat 1"]
    tab.click("Put back Door")
    expect tab.count(css("dialog")) == 0 and session.plan().length() == 400
    line = latest(session)
    expect line.summary == "put back “Door”" and line.lost == ["Bell"] and line.gained == ["Bulb"]
    expect losses(session) == ["Bell"]
  })
}
