import test_tabs { BrowserTab, css, wait }
import server/scenarios
import ../main { play }
import ../samples { bell_scene, empty_scene, scored_scene }
import ./screens { figures, landings, open_scene, open_trim, verdicts }

with scenarios, test_tabs

fn add_shot(tab: BrowserTab, name: Str, frames: Str) {
  tab.type("New shot", name)
  tab.type("Frames", frames)
  tab.click("Add shot")
}

test "the editor enters shots, which get a number if they have no name" {
  play(() => {
    session = empty_scene()
    tab = open_scene(session.editor, session)
    add_shot(tab, "Hall", "100")
    add_shot(tab, "", "0")
    expect tab.is_visible("Enter a whole number from 1 to 100,000.")
    add_shot(tab, "", "1")
    expect tab.texts(css(".shot-name")) == ["Hall", "Shot 2"]
    expect tab.texts(css(".shot-length")) == ["100 frames", "1 frame"]
    expect figures(tab) == ["00:00:04:05"]
  })
}

test "the editor pastes a list, none of which is added until every line is right" {
  play(() => {
    session = empty_scene()
    tab = open_scene(session.editor, session)
    tab.click("Paste a list of shots")
    tab.type(css("textarea"), "Hall 100\nDoor")
    tab.click("Add them")
    expect tab.has_text(css("dialog"), "Line 2 should be") and session.plan().shots.is_empty()
    tab.type(css("textarea"), "Hall 100\n60")
    expect tab.is_visible("2 shots, 160 frames")
    tab.click("Add them")
    expect tab.texts(css(".shot-name")) == ["Hall", "Shot 2"]
  })
}

test "a shot is added once, whatever the network does" {
  play(() => {
    session = empty_scene()
    tab = open_scene(session.editor, session)
    tab.set_network(each(:lost_request(1), :lost_reply(1), :repeat(5s)))
    add_shot(tab, "Hall", "100")
    wait(45s)
    expect session.plan().shots.size == 1
  })
}

test "the editor sees what a trim would lose before saving it, and can back out" {
  play(() => {
    session = scored_scene()
    tab = open_trim(session, "Hall")
    tab.type("Trim from end", "6")
    expect tab.texts(css(".kept")) == ["Leaves 94 frames in the cut"]
    expect tab.texts(css(".impact li")) == [
      "Loses 2 hits: She looks, Door slams",
      "Gains 1 hit: Bulb bursts",
      "Trims away: She looks",
    ]
    expect verdicts(tab) == ["Hit", "Trimmed away", "Lost", "Hit"]
    expect tab.is_visible("Trying a change that isn't saved") and session.plan().length() == 240

    tab.type("Trim from end", "1")
    expect tab.texts(css(".impact li")) == ["Keeps every hit"]
    tab.click("Cancel")
    expect verdicts(tab) == ["Hit", "Hit", "Hit", "Miss"] and figures(tab)[4] == "00:00:10:00"
    expect not tab.is_visible("Trying a change that isn't saved")
  })
}

test "a trim has to leave a frame, and once it's saved everyone is told what it lost" {
  play(() => {
    session = scored_scene()
    tab = open_trim(session, "Hall")
    tab.type("Trim from end", "100")
    tab.click("Save")
    expect tab.has_text(css("form"), "Leave at least one frame")
    tab.type("Trim from end", "6")
    tab.click("Save")
    expect tab.is_visible("6 off the end")
    director = open_scene(session.director, session)
    expect director.texts(css(".losses p"))
      == ["Eve trimmed “Hall” from 100 to 94 frames, which lost:"]
    expect director.texts(css(".losses .badge")) == ["She looks (trimmed away)", "Door slams"]
  })
}

test "a shot with a moment is dropped and put back, and one with none can be deleted" {
  play(() => {
    session = scored_scene()
    tab = open_scene(session.editor, session)
    add_shot(tab, "Spare", "10")
    for name in ["Door", "Spare"] {
      tab.click("Trim {name}")
      tab.click("Drop from the cut")
      expect tab.has_text(
        css("dialog"),
        if name == "Door" { "will lose Door slams." } else { "No hit" },
      )
      tab.click("Drop it")
    }

    expect verdicts(tab) == ["Hit", "Hit", "Trimmed away", "Miss"]
      and not tab.is_visible("Delete Door")
    tab.click("Delete Spare")
    tab.click("Delete")
    tab.click("Put back Door")
    expect tab.texts(css(".shot-name")) == ["Hall", "Door", "Stairs"]
    expect verdicts(tab) == ["Hit", "Hit", "Hit", "Miss"] and tab.count(css(".losses")) == 0
    tab.click("Trim Door")
    tab.click("Drop from the cut")
    tab.click("Drop it")
    tab.click("Put back Door")
    expect tab.is_visible("Add shot")
  })
}

test "moving a shot takes its moments along" {
  play(() => {
    session = scored_scene()
    tab = open_scene(session.editor, session)
    tab.press_in("Move Door", "space")
    tab.press("up")
    tab.press("space")
    expect tab.texts(css(".shot-name")) == ["Door", "Hall", "Stairs"]
    expect tab.texts(css(".moment-label"))
      == ["Door slams", "Key turns", "She looks", "Bulb bursts"]
    expect tab.texts(css(".scene-frame")) == ["Frame 21", "Frame 84", "Frame 155", "Frame 186"]
  })
}

test "each lost hit is listed under the change that lost it" {
  play(() => {
    session = bell_scene()
    tab = open_scene(session.editor, session)
    tab.press_in("Move Hall", "space")
    tab.press("down")
    tab.press("space")
    expect landings(tab)[0] == "4.00 after Bar 4, beat 1"
    tab.click("Trim Stairs")
    tab.type("Trim from start", "5")
    tab.click("Save")
    expect figures(tab)[0] == "1 of 2"
    expect tab.texts(css(".losses :is(strong, p, .badge)")) == [
      "2 hits lost to the cut",
      "Eve moved “Hall”, which lost:",
      "Key",
      "Eve trimmed “Stairs” from 200 to 195 frames; left 5 off the start, which lost:",
      "Bulb (trimmed away)",
    ]
  })
}

test "a trim that loses a hit comes with the nearest ones that don't" {
  play(() => {
    session = scored_scene()
    tab = open_trim(session, "Door")
    tab.type("Trim from start", "6")

    // The slam is one frame after its beat, and may be up to two from one.
    expect tab.texts(css(".advice button")) == ["3 from the start", "11 from the start"]
    tab.click("11 from the start")
    expect tab.texts(css(".impact li")) == ["Keeps every hit"]
    tab.click("Save")
    expect session.plan().length() == 229
  })
}
