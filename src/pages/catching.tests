// The composer catches misses.
import calls { Seen }
import test_tabs { becomes_true, BrowserTab, css, wait }
import server/scenarios
import ../../share/beats { Cue }
import ../../share/shots { Footage, max_length, max_shots }
import ../main { play }
import ../moments
import ../samples { change, empty_scene, slowed, stair_scene }
import ../sessions { add_mark, add_shots, losses, mark_named, set_music, trim_shot }
import ./screens { change_places, figures, landings, open_scene, open_trim, verdicts }

with scenarios, test_tabs

fn outcome(tab: BrowserTab) -> List<Text> {
  tab.texts(css("dialog :is(.bend, .impact li, .refusal)"))
}

fn keep_catch(tab: BrowserTab, label: Str) {
  tab.click("Catch {label}")
  tab.click("Keep trying it")
}

test "a catch shows its tempo and what it gains, and the composer can pick where it begins" {
  play(() => {
    session = stair_scene()
    (tab, editors) = (open_scene(session.composer, session), open_scene(session.editor, session))
    expect not tab.is_visible("Catch Key") and not editors.is_visible("Catch Slam")
    tab.click("Catch Slam")
    expect outcome(tab) == [
      "Tries 123.87 BPM from bar 2, beat 1, and 120 from bar 4, beat 1.",
      "Keeps every hit",
      "Gains 2 hits: Slam, Bulb",
    ]
    wait(15s)
    expect verdicts(tab) == ["Hit", "Hit", "Hit"] and verdicts(editors) == ["Hit", "Miss", "Miss"]

    tab.type("Bend from bar", "1")
    expect outcome(tab)[0] == "Tries 122.55 BPM from bar 1, beat 1, and 120 from bar 4, beat 1."
    tab.click("Keep trying it")
    expect tab.value("First tempo") == "122.55" and change_places(tab) == ["Bar 4, beat 1"]
    expect landings(tab)[0] == "1.00 after Bar 2, beat 1" and verdicts(tab)[0] == "Hit"
    expect session.plan().cue == Cue {}
    tab.click("Save music")
    expect session.plan().cue == Cue { tempo: 122.55, changes: [change(12, 120)] }
    expect tab.count(css(".impact")) == 0
  })
}

test "a catch that's canceled leaves what was typed, even if it began on another tab" {
  play(() => {
    session = stair_scene()
    tab = open_scene(session.composer, session)
    tab.type("Tolerance", "1")
    tab.click("History")
    tab.click("Catch Bulb")
    expect figures(tab)[0] == "2 of 3"
    tab.click("Cancel")
    expect figures(tab)[..4] == ["1 of 3", "0 of 1", "120 BPM", "±1 frame"]
    tab.click("Revert")
    expect not tab.is_visible("Trying a change that isn't saved")
  })
}

test "after a trim, the composer works through the flags" {
  play(() => {
    session = stair_scene()
    set_music(session, slowed())
    editors = open_trim(session, "Hall")
    editors.type("Trim from end", "5")
    expect editors.texts(css(".impact li")) == ["Loses 2 hits: Slam, Bulb"]
    editors.click("Save")
    tab = open_scene(session.composer, session)
    expect losses(session) == ["Slam", "Bulb"] and change_places(tab) == ["Bar 3, beat 1"]
    label = each("Bulb", "Slam")
    keep_catch(tab, label)
    tab.click("Save music")
    if label == "Bulb" {
      expect session.plan().cue?.changes == [change(8, 100.8), change(15, 96)]
      expect losses(session) == ["Slam"] and verdicts(tab) == ["Hit", "Lost", "Hit"]
      expect landings(tab)[1] == "2.86 before Bar 3, beat 4"
    } else {
      expect session.plan().cue?.changes == [change(8, 108), change(11, 96)]
      expect losses(session).is_empty()
    }
  })
}

// Slam's catch takes 3 beats in 40 frames, which moves Bulb's beat off it, to frame 193.14.
test "several catches are tried before one save, with what they lose and gain together" {
  play(() => {
    session = stair_scene()
    set_music(session, Cue { changes: [change(8, 100.8)] })
    trim_shot(session, "Hall", tail: 5)
    tab = open_scene(session.composer, session)
    tab.click("Catch Slam")
    expect outcome(tab)[1..] == ["Loses 1 hit: Bulb", "Gains 1 hit: Slam"]
    tab.click("Keep trying it")
    keep_catch(tab, "Bulb")
    expect tab.texts(css(".impact li")) == ["Keeps every hit", "Gains 1 hit: Slam"]
    tab.click("Save music")
    expect session.plan().cue?.changes == [change(8, 108), change(11, 96), change(15, 100.8)]
  })
}

test "a catch is refused with the reason, and another beginning can still be picked" {
  play(() => {
    session = stair_scene()
    tab = open_scene(session.composer, session)
    tab.type("Start frame", "60")
    tab.click("Catch Key")
    expect outcome(tab)[0].starts_with("Its nearest beat is the first")
    tab.click("Cancel")
    tab.type("Start frame", "")
    tab.click("Catch Slam")
    expect outcome(tab) == ["Finish or revert what's typed in the music first."]
    tab.click("Cancel")
    tab.click("Revert")

    set_music(session, Cue { last_beat: 5 })
    expect becomes_true(15s, () => change_places(tab) == ["Bar 2, beat 2"])
    tab.click("Catch Slam")
    expect outcome(tab) == ["That would need a tempo below 20."]
      and tab.is_disabled("Keep trying it")
    tab.type("Beat", "5")
    expect outcome(tab) == ["A bar has 4 beats, so there's no beat 5."]
    tab.type("Beat", "2")
    expect outcome(tab)[0].ends_with("from bar 1, beat 1 to bar 2, beat 1.")
    tab.type("Bend from bar", "1")
    expect outcome(tab)[..2]
      == ["Tries 44.65 BPM from bar 1, beat 2 to the end, at bar 2, beat 2.", "Loses 1 hit: Key"]
  })
}

test "a catch at the last beat tries just one change" {
  play(() => {
    session = stair_scene()
    set_music(session, Cue { last_beat: 8 })
    tab = open_scene(session.composer, session)
    keep_catch(tab, "Slam")
    tab.click("Save music")
    expect session.plan().cue == Cue { changes: [change(4, 61.94)], last_beat: 8 }
  })
}

test "an open catch follows the others' changes" {
  play(() => {
    session = stair_scene()
    tab = open_scene(session.composer, session)
    tab.click("Catch Slam")
    session.director.send(Server.moments.delete(session.at, Seen.of(mark_named(session, "Key"))))
    expect becomes_true(15s, () => outcome(tab)[0].starts_with("Tries 122.55 BPM from bar 1"))
    trim_shot(session, "Door", tail: 60)
    expect becomes_true(15s, () => outcome(tab) == ["It has been trimmed away."])
    expect not tab.is_visible("Trying a change that isn't saved")
  })
}

// These figures were worked out with exact fractions. On the way they pass 2^53, where a browser's
// ordinary numbers stop being exact.
test "a moment at the end of the longest scene is scored and caught" {
  play(() => {
    session = empty_scene(:fps_29_97)
    footage = List.filled_by(max_shots, i => Footage { name: "Shot {i + 1}", length: max_length })
    add_shots(session, footage)
    add_mark(session, "Slam", "Shot 300", 99_950)
    set_music(session, Cue { start: -100_000, tempo: 299.99, changes: [change(5_000_000, 120.07)] })
    tab = open_scene(session.composer, session)
    expect landings(tab) == ["5.19 after Bar 1252153, beat 1"]
    tab.click("Catch Slam")
    expect outcome(tab)[0].starts_with("It would still miss at 120.07 BPM")
    tab.type("Bend from bar", "1252152")
    tab.type("Beat", "4")
    expect outcome(tab)[0].starts_with("Tries 89.18 BPM from bar 1252152, beat 4, and 120.07 from")
    expect landings(tab) == ["On the beat Bar 1252153, beat 1"]
  })
}
