import test_tabs { becomes_true, BrowserTab, css }
import server/scenarios
import ../../share/beats { Cue }
import ../main { play }
import ../samples { marked_scene, scored_scene }
import ../sessions { trim_shot }
import ./screens { figures, open_scene, ranked, verdicts }

with scenarios, test_tabs

// The moments are at 24, 95, 121 (a must-hit) and 186. Their distances from the beat are:
// - at 117, 0.62, 3.46, 2.08 and 1.38
// - at 118, 0.41, 2.63, 1.03 and 2.95
// - at 119, 0.20, 1.81, 0.01 and 4.49
// - at 120, 0, 1, 1 and 6
fn rank_from_117_to_120(tab: BrowserTab) {
  tab.type("Rank from", "117")
  tab.type("Rank to", "120")
}

test "the composer ranks a range, tries a tempo from it, and saves that" {
  play(() => {
    session = marked_scene()
    tab = open_scene(session.composer, session)
    rank_from_117_to_120(tab)
    expect ranked(tab) == [
      "119 | 1 of 1 | 3 of 4 | 0.67",
      "120 | 1 of 1 | 3 of 4 | 0.67",
      "118 | 1 of 1 | 2 of 4 | 0.72",
      "117 | 0 of 1 | 2 of 4 | 1.00",
    ]
    tab.click("Try 117")
    expect tab.texts(css(".offset")) == ["0.62 before", "3.46 before", "2.08 before", "1.38 after"]
    expect verdicts(tab) == ["Hit", "Miss", "Miss", "Hit"] and session.plan().cue is none
    expect tab.is_visible("117 BPM is number 4 of 4. Press a tempo to try it.")
    tab.click("Save music")
    expect session.plan().cue == Cue { tempo: 117, slowest: 117, fastest: 120 }
    expect tab.is_visible("Saved") and not tab.is_visible("Trying a change that isn't saved")
  })
}

test "the start and the tolerance decide what's a hit, and can be reverted" {
  play(() => {
    session = scored_scene()
    tab = open_scene(session.composer, session)
    tab.type("Tolerance", "0")
    expect verdicts(tab) == ["Hit", "Lost", "Lost", "Miss"]
    tab.type("Start frame", "-11")
    expect verdicts(tab) == ["Lost", "Lost", "Hit", "Miss"]
    expect tab.texts(css(".beat"))[2] == "Bar 3, beat 4"
    tab.click("Revert")
    expect figures(tab)[0] == "3 of 4" and tab.value("Tolerance") == "2"
  })
}

test "a range that's backward, or a tempo that's too fast, is explained and isn't saved" {
  play(() => {
    session = scored_scene()
    tab = open_scene(session.composer, session)
    tab.type("Rank from", "150")
    tab.click("Save music")
    expect tab.has_text(css("form"), "can't be above the fastest")
    tab.type("Rank from", "80")
    tab.type("Tempo (BPM)", "400")
    tab.click("Save music")
    expect tab.is_visible("Enter a tempo from 20 to 300.") and session.plan().cue == Cue {}
  })
}

test "the ranking follows a trim, and leaves out the moment that it took" {
  play(() => {
    session = scored_scene()
    tab = open_scene(session.composer, session)
    tab.type("Rank from", "120")
    tab.type("Rank to", "120")
    trim_shot(session, "Hall", tail: 6)
    expect becomes_true(15s, () => ranked(tab) == ["120 | 0 of 1 | 2 of 3 | 0.00"])
  })
}

test "the director can try a tempo, which changes nothing for the others" {
  play(() => {
    session = scored_scene()
    tab = open_scene(session.director, session)
    tab.click("Music")
    tab.click("Try 119")
    expect figures(tab)[2] == "119 BPM" and session.plan().cue == Cue {}
    tab.click("Shots")
    expect figures(tab)[2] == "120 BPM"
  })
}

test "each person is offered the controls for their own part, and no others" {
  play(() => {
    session = scored_scene()
    for i, person in [copy session.editor, copy session.director, copy session.composer] {
      tab = open_scene(person, session)
      expect tab.is_visible("Mark a moment") == (i == 1)
        and tab.is_visible("Change Key turns") == (i == 1)
      tab.click("Shots")
      expect tab.is_visible("Add shot") == (i == 0) and tab.is_visible("Trim Hall") == (i == 0)
      tab.click("Music")
      expect tab.is_visible("Save music") == (i == 2)
    }
  })
}

test "after a trim has shifted everything, the composer is offered a start that wins it back" {
  play(() => {
    session = scored_scene()
    trim_shot(session, "Hall", head: 5)
    tab = open_scene(session.composer, session)
    expect tab.is_visible("to catch 3 of 4, with 1 must-hit")
    tab.click("Start at frame -5")
    tab.click("Save music")
    expect verdicts(tab) == ["Hit", "Hit", "Hit", "Miss"]
      and tab.count(css(".losses, .advice")) == 0
  })
}

test "the composer's unsaved settings last through a look at the shots" {
  play(() => {
    session = scored_scene()
    tab = open_scene(session.composer, session)
    tab.click("Try 119")
    tab.click("Shots")
    expect not tab.is_visible("Save music")
    tab.click("Music")
    expect figures(tab)[2] == "119 BPM"
  })
}

test "a composer who clears the tempo, to pick one, still has their own range ranked" {
  play(() => {
    session = scored_scene()
    tab = open_scene(session.composer, session)
    rank_from_117_to_120(tab)
    tab.type("Tempo (BPM)", "")
    expect tab.texts(css(".ranking .tempo")) == ["119", "120", "118", "117"]
  })
}

table Setting | label: Str       | saved: Str | typed: Str {
  start       | "Start frame"    | "0"        | "5"
  tempo       | "Tempo (BPM)"    | "120"      | "96"
  tolerance   | "Tolerance"      | "2"        | "1"
  meter       | "Beats in a bar" | "4"        | "3"
  slowest     | "Rank from"      | "80"       | "100"
  fastest     | "Rank to"        | "140"      | "110"
}

test "an entry that's half typed counts as it's saved, and the others as they're typed" {
  play(() => {
    session = scored_scene()
    tab = open_scene(session.composer, session)
    for setting in Setting.all { tab.type(setting.label, setting.typed) }
    unfinished = each(Setting.all)
    tab.type(unfinished.label, unfinished.saved)
    expected = ranked(tab)
    for text in ["", "99999999"] {
      tab.type(unfinished.label, text)
      expect ranked(tab) == expected
    }
  })
}
