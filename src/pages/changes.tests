// The composer adds, alters and removes tempo changes and the end.
import test_tabs { becomes_true, BrowserTab, css, wait }
import server/scenarios
import ../../share/beats { Cue }
import ../main { play }
import ../samples { change, slowed, stair_scene }
import ../sessions { set_music }
import ./screens { change_places, figures, landings, open_scene, ranked, verdicts }

with scenarios, test_tabs

fn enter_place(tab: BrowserTab, bar: Int, beat: Int) {
  tab.type("Bar", "{bar}")
  tab.type("Beat", "{beat}")
  tab.click("Try it")
}

fn add_change(tab: BrowserTab, bar: Int, beat: Int, tempo: Str) {
  tab.click("Add a tempo change")
  tab.type("New tempo", tempo)
  enter_place(tab, bar, beat)
}

fn expect_refused(tab: BrowserTab, reason: Str) {
  expect tab.has_text(css("dialog"), reason)
  tab.click("Cancel")
}

test "a change is tried and then saved, and keeps its count of beats when the meter changes" {
  play(() => {
    session = stair_scene()
    tab = open_scene(session.composer, session)
    add_change(tab, 3, 1, "96")
    expect landings(tab)
      == ["On the beat Bar 2, beat 1", "On the beat Bar 3, beat 4", "On the beat Bar 4, beat 4"]
    expect session.plan().cue == Cue {} and tab.value("First tempo") == "120.00"
    tab.click("Save music")
    expect session.plan().cue == slowed() and tab.is_visible("Saved")
    tab.type("Beats in a bar", "3")
    expect change_places(tab) == ["Bar 3, beat 3"]
      and tab.texts(css(".offset")).all(it => it == "On the beat")
    tab.click("Save music")
    expect session.plan().cue == Cue { ..slowed(), beats_per_bar: 3 }
    tab.click("History")
    expect tab.texts(css(".history p"))[1..3]
      == ["Cora added a change to 96 BPM at bar 3, beat 1", "Gained Slam, Bulb"]
  })
}

test "the end is set, moved and removed, and a change or an end on the wrong beat is refused" {
  play(() => {
    session = stair_scene()
    set_music(session, slowed())
    tab = open_scene(session.composer, session)
    tab.click("Set the end")
    enter_place(tab, 3, 1)
    expect tab.has_text(css("dialog"), "The end has to come after the last change")
    enter_place(tab, 3, 4)
    tab.click("Save music")
    expect session.plan().cue == Cue { ..slowed(), last_beat: 11 }
    expect landings(tab)[2] == "60.00 after Bar 3, beat 4" and verdicts(tab)[2] == "Miss"
    refusals: List<(Int, Int, Str, Str)> = [
      (1, 1, "100", "can't be on the first beat"),
      (3, 1, "100", "already a change at bar 3, beat 1"),
      (2, 5, "100", "there's no beat 5"),
      (3, 4, "100", "has to come before the end"),
      (2, 1, "19.99", "Enter a tempo from 20 to 300."),
    ]

    for (bar, beat, tempo, reason) in refusals {
      add_change(tab, bar, beat, tempo)
      expect_refused(tab, reason)
    }

    expect tab.is_visible("Saved")
    tab.click("Move the end")
    expect (tab.value("Bar"), tab.value("Beat")) == ("3", "4")
    enter_place(tab, 4, 4)
    expect verdicts(tab)[2] == "Hit"
    tab.click("Remove the end")
    tab.click("Save music")
    expect session.plan().cue == slowed()
  })
}

test "changes are listed in order, and each can be altered, moved, removed or reverted" {
  play(() => {
    session = stair_scene()
    set_music(session, slowed())
    tab = open_scene(session.composer, session)
    add_change(tab, 2, 1, "110.5")
    expect change_places(tab) == ["Bar 2, beat 1", "Bar 3, beat 1"]
    tab.type("Tempo from bar 3, beat 1", "90")
    expect figures(tab)[2] == "90 to 120 BPM"
    tab.click("Move the change at bar 2, beat 1")
    enter_place(tab, 5, 2)
    tab.click("Save music")
    expect session.plan().cue == Cue { changes: [change(8, 90), change(17, 110.5)] }
    tab.click("Remove the change at bar 3, beat 1")
    expect tab.value("Tempo from bar 5, beat 2") == "110.50"
    tab.click("Revert")
    expect change_places(tab) == ["Bar 3, beat 1", "Bar 5, beat 2"]
    tab.click("Remove the change at bar 5, beat 2")
    tab.click("Remove the change at bar 3, beat 1")
    tab.click("Save music")
    expect session.plan().cue == Cue {} and tab.is_visible("Tempo (BPM)")
  })
}

test "a change's tempo that's half typed stays while another is added, and isn't saved" {
  play(() => {
    session = stair_scene()
    set_music(session, slowed())
    tab = open_scene(session.composer, session)
    tab.type("Tempo from bar 3, beat 1", "9")
    add_change(tab, 2, 1, "100")
    expect tab.value("Tempo from bar 3, beat 1") == "9"
    tab.click("Save music")
    expect tab.is_visible("Enter a tempo from 20 to 300.") and session.plan().cue == slowed()
  })
}

test "a change from a screen that hasn't heard of another is refused" {
  play(() => {
    session = stair_scene()
    tab = open_scene(session.composer, session)
    add_change(tab, 2, 1, "100")
    has_heard = each(false, true)
    if not has_heard { tab.set_network(:offline) }
    set_music(session, slowed())
    if has_heard { wait(15s) } else { tab.set_network(:ok) }
    tab.click("Save music")
    wait(15s)
    expect session.plan().cue == slowed() and not tab.is_visible("Saved")
    expect tab.has_text(css("form"), "This changed while you were editing.")
  })
}

test "an end from another screen, before a change that's being tried, is shown and stops the save" {
  play(() => {
    session = stair_scene()
    tab = open_scene(session.composer, session)
    add_change(tab, 3, 1, "96")
    set_music(session, Cue { last_beat: 6 })
    expect becomes_true(15s, () => change_places(tab) == ["Bar 3, beat 1", "Bar 2, beat 3"])
    for _ in 0..2 { tab.click("Save music") }
    expect tab.has_text(css("form"), "The end has to be later than every tempo change.")
    expect session.plan().cue == Cue { last_beat: 6 }
  })
}

test "the director ranks a section and tries a tempo there, which saves nothing" {
  play(() => {
    (session, cue) = (stair_scene(), Cue { ..slowed(), slowest: 94, fastest: 98 })
    set_music(session, cue)
    tab = open_scene(session.director, session)
    tab.click("Music")
    tab.type("Section to rank", "2. From bar 3, beat 1, at 96 BPM")
    expect ranked(tab) == [
      "96 | 1 of 1 | 3 of 3 | 0.00",
      "97 | 1 of 1 | 3 of 3 | 0.51",
      "95 | 1 of 1 | 3 of 3 | 0.53",
      "98 | 1 of 1 | 2 of 3 | 0.46",
      "94 | 1 of 1 | 2 of 3 | 0.48",
    ]
    tab.click("Try 98")
    expect figures(tab)[..3] == ["2 of 3", "1 of 1", "98 to 120 BPM"] and session.plan().cue == cue
    expect tab.is_visible("98 BPM is number 4 of 5 for this section. Press a tempo to try it.")

    tab.type("Section to rank", "1. From bar 1, beat 1, at 120 BPM")
    expect figures(tab)[2] == "96 to 120 BPM"
    set_music(session, Cue { ..cue, slowest: 118, fastest: 124 })
    expect becomes_true(15s, () => {
      tab.texts(css(".ranking .tempo")) == ["120", "121", "119", "122", "118", "123", "124"]
    })

    expect tab.texts(css(".hit-count"))[4..] == ["3 of 3", "1 of 3", "1 of 3"]
  })
}

test "a tempo that's being tried in a section ends when the composer removes that section" {
  play(() => {
    session = stair_scene()
    set_music(session, Cue { ..slowed(), slowest: 94, fastest: 98 })
    tab = open_scene(session.editor, session)
    tab.click("Music")
    tab.type("Section to rank", "2. From bar 3, beat 1, at 96 BPM")
    tab.click("Try 98")
    set_music(session, Cue { slowest: 94, fastest: 98 })
    expect becomes_true(15s, () => figures(tab)[2] == "120 BPM")
    tab.click("Try 95")
    expect figures(tab)[2] == "95 BPM"
  })
}

test "the composer clears a new change's tempo, and picks one from its section's ranking" {
  play(() => {
    session = stair_scene()
    tab = open_scene(session.composer, session)
    add_change(tab, 3, 1, "100")
    tab.type("Section to rank", "2. From bar 3, beat 1, at 100 BPM")
    tab.type("Tempo from bar 3, beat 1", "")
    expect ranked(tab)[0] == "96 | 1 of 1 | 3 of 3 | 0.00"
    tab.click("Try 96")
    tab.click("Save music")
    expect session.plan().cue == slowed()
  })
}
