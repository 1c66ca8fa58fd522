// What everyone reads of a scene.
import csv
import test_tabs { becomes_true, BrowserTab, css, wait }
import server/scenarios
import ../../share/beats { Cue }
import ../../share/frames { FrameRate }
import ../../share/shots { Footage }
import ../invitations { team }
import ../main { play }
import ../samples { change, empty_scene, marked_scene, scored_scene, slowed, stair_scene }
import ../sessions { add_mark, add_shots, latest, set_music, trim_shot }
import ./screens { figures, landings, open_scene, verdicts }

with scenarios, test_tabs

test "the hit list gives each moment's time, beat, distance and result" {
  play(() => {
    session = scored_scene()
    tab = open_scene(session.director, session)
    expect tab.texts(css(".moment-label"))
      == ["Key turns", "She looks", "Door slams", "Bulb bursts"]
    expect tab.texts(css(".place"))
      == ["Hall, frame 24", "Hall, frame 95", "Door, frame 21", "Stairs, frame 26"]
    expect tab.texts(css(".timecode"))
      == ["00:00:01:00", "00:00:03:23", "00:00:05:01", "00:00:07:18"]
    expect tab.texts(css(".beat"))
      == ["Bar 1, beat 3", "Bar 3, beat 1", "Bar 3, beat 3", "Bar 5, beat 1"]
    expect tab.texts(css(".offset")) == ["On the beat", "1.00 before", "1.00 after", "6.00 before"]
    expect tab.attribute(css("tr:has(.verdict-miss) .gauge circle"), "cx") == "-50"

    // Two frames each way are a third of a beat, which is the gauge's whole width of 100.
    expect tab.attribute(css("tr:has(.verdict-miss) .gauge rect"), "width")?.starts_with("33.3")
      == true
    expect verdicts(tab) == ["Hit", "Hit", "Hit", "Miss"]
    expect figures(tab) == ["3 of 4", "1 of 1", "120 BPM", "±2 frames", "00:00:10:00"]
  })
}

test "after a trim, an open screen flags the moment that's gone and stops scoring it" {
  play(() => {
    session = scored_scene()
    tab = open_scene(session.composer, session)
    trim_shot(session, "Hall", tail: 6)
    expect becomes_true(15s, () => verdicts(tab) == ["Hit", "Trimmed away", "Lost", "Hit"])
    expect tab.texts(css(".scene-frame")) == ["Frame 24", "Frame 115", "Frame 180"]
    expect figures(tab) == ["2 of 3", "0 of 1", "120 BPM", "±2 frames", "00:00:09:18"]
    tab.click("The Long Stair")
    expect tab.texts(css(".scenes small")) == ["00:00:09:18 · 2 of 3 hit at 120 BPM"]
    expect tab.is_visible("2 hits lost")
  })
}

test "nothing is scored until there's music" {
  play(() => {
    session = marked_scene()
    tab = open_scene(session.director, session)
    expect verdicts(tab) == List.filled(4, Text("No music yet"))
    expect figures(tab) == ["00:00:10:00"]
  })
}

// What a film's page says of each scene, once it has heard of the latest change.
fn progress(tab: BrowserTab) -> List<Text> {
  wait(5s)
  tab.texts(css(".scenes small"))
}

test "a film's page says whose turn it is on a scene, and then how well its music fits" {
  play(() => {
    session = empty_scene()
    tab = session.editor.open_tab("/films/{session.at.film_id}")
    expect progress(tab) == ["Waiting for the editor's shots"]
    add_shots(session, [
      Footage { name: "Hall", length: 100 },
      Footage { name: "Door", length: 100 },
      Footage { name: "Stairs", length: 200 },
    ])
    expect latest(session).summary == "added 3 shots"
    expect progress(tab) == ["00:00:16:16 · Waiting for the director's moments"]
    add_mark(session, "Key", "Hall", 48)
    add_mark(session, "Bulb", "Stairs", 4)
    add_mark(session, "Bell", "Stairs", 46)
    expect progress(tab) == ["00:00:16:16 · Waiting for the composer's music"]
    set_music(session, Cue {})
    expect progress(tab) == ["00:00:16:16 · 2 of 3 hit at 120 BPM"]
  })
}

test "a scene is added, renamed, set aside and brought back" {
  play(() => {
    crew = team()
    tab = crew.composer.open_tab("/films/{crew.film_id}")
    tab.type("New scene", "Cellar")
    tab.click("Add scene")
    expect tab.is_visible("No moments yet")
    tab.click("The Long Stair")
    tab.click("More for Cellar")
    tab.click("Rename")
    tab.type("Scene's name", "Attic")
    tab.click("Save")
    tab.click("More for Attic")
    tab.click(css("[role=menuitem]", text: "Set aside"))
    expect tab.is_visible("No scenes yet")
    tab.click("Set aside (1)")
    tab.click("More for Attic")
    tab.click("Bring back")
    expect tab.texts(css(".scenes a")) == ["Attic"]
  })
}

test "the history lists each change, newest first, with what it lost and gained" {
  play(() => {
    session = scored_scene()
    tab = open_scene(session.director, session)
    tab.click("History")
    trim_shot(session, "Hall", tail: 6)
    expect becomes_true(15s, () => tab.count(css(".history li")) == 7)
    expect tab.texts(css(".history p"))[..6] == [
      "Eve trimmed “Hall” from 100 to 94 frames",
      "Lost She looks, Door slams",
      "Gained Bulb bursts",
      "Cora set the music to 120 BPM from frame 0, within 2 frames",
      "Gained Key turns, She looks, Door slams",
      "Dan marked “Bulb bursts”",
    ]
  })
}

test "the downloads have what the screen shows" {
  play(() => {
    session = scored_scene()
    trim_shot(session, "Hall", tail: 6)
    tab = open_scene(session.composer, session)
    for choice in ["Hit list for a spreadsheet", "Tempo and markers as MIDI"] {
      tab.click("Download")
      tab.click(choice)
    }

    files = tab.downloads()
    expect files.map(file => file.name) == ["The cellar.csv", "The cellar.mid"]
    expect csv.rows(files[0].body.utf8_lossy(), ',')[2..4].map(row => row.join("|")) == [
      "She looks|No|Hall|95||||Trimmed away",
      "Door slams|Yes|Door|21|00:00:04:19|Bar 3, beat 3|-5.00|Lost",
    ]
    expect files[1].body.contains("Door slams") and not files[1].body.contains("She looks")
  })
}

// Without the ', a spreadsheet reads these as a date, 10 and 12000.
test "a name that looks like a number or a date is downloaded as text" {
  play(() => {
    (session, name) = (scored_scene(), each("12-3", "010", "12E3"))
    add_shots(session, [Footage { name, length: 20 }])
    add_mark(session, name, name, 11)
    tab = open_scene(session.director, session)
    tab.click("Download")
    tab.click("Hit list for a spreadsheet")
    expect csv.rows(tab.downloads()[0].body.utf8_lossy(), ',')[5].join("|")
      == "'{name}|No|'{name}|11|00:00:10:11|Bar 6, beat 2|-1.00|Hit"
  })
}

// The moment is 1,001 seconds in. Of the tempos from 80 to 140, only 120 has a beat right there.
test "the hit list, the score, the ranking and the MIDI file all go by the film's own frame rate" {
  set_time_limit(3m)
  play(() => {
    rate = each(FrameRate.all)
    session = empty_scene(rate)
    add_shots(session, [Footage { name: "Hall", length: 70_000 }])
    add_mark(session, "Slam", "Hall", 1001 * rate.frames / rate.seconds)
    tab = open_scene(session.composer, session)
    tab.type("Tolerance", "0")
    expect tab.texts(css(".beat")) == ["Bar 501, beat 3"] and figures(tab)[0] == "1 of 1"
    expect tab.texts(css(".ranking .tempo"))[..2] == ["120", "80"]
    tab.click("Download")
    tab.click("Tempo and markers as MIDI")

    // That's 2,002 beats of 960 pulses, and then a marker.
    expect tab.downloads()[0].body.contains([0xf5, 0xa7, 0x00, 0xff, 0x06])
  })
}

test "the hit list, the score and both downloads follow a change and the end" {
  play(() => {
    session = stair_scene()
    set_music(session, Cue { ..slowed(), last_beat: 11 })
    tab = open_scene(session.director, session)
    expect landings(tab)
      == ["On the beat Bar 2, beat 1", "On the beat Bar 3, beat 4", "60.00 after Bar 3, beat 4"]
    expect verdicts(tab) == ["Hit", "Hit", "Miss"] and figures(tab)[..2] == ["2 of 3", "1 of 1"]
    for choice in ["Hit list for a spreadsheet", "Tempo and markers as MIDI"] {
      tab.click("Download")
      tab.click(choice)
    }

    files = tab.downloads()
    expect csv.rows(files[0].body.utf8_lossy(), ',')[3].join("|")
      == "Bulb|No|Stairs|1|00:00:08:09|Bar 3, beat 4|60.00|Miss"

    // That's four beats after Key, and then 625,000 microseconds to a beat.
    expect files[1].body.contains(concat(["Key", [0x9e, 0x00, 0xff, 0x51, 3, 0x09, 0x89, 0x68]]))
  })
}

test "nothing that shows the tempo suggests that there's only one" {
  play(() => {
    session = stair_scene()
    set_music(session, Cue { changes: [change(8, 96), change(20, 132.5)], last_beat: 24 })
    tab = open_scene(session.director, session)
    expect figures(tab)[2] == "96 to 132.5 BPM"
    tab.click("Music")
    expect tab.texts(css(".music-summary")) == [
      "96 to 132.5 BPM, 4 to a bar, from frame 0. A hit is within 2 frames of a beat. It begins at 120 BPM, and has 2 tempo changes. It ends at bar 7, beat 1.",
    ]
    tab.click("The Long Stair")
    expect tab.texts(css(".scenes small")) == ["00:00:16:16 · 3 of 3 hit at 96 to 132.5 BPM"]
  })
}

// Key is 2 frames before the change in one case, and 2 after it in the other.
test "a gauge at a change is half a beat wide at the tempo on the moment's side" {
  play(() => {
    (session, case) = (stair_scene(), each((2, "-16.6"), (-2, "8.3")))
    set_music(session, Cue { start: case.0, changes: [change(4, 60)] })
    tab = open_scene(session.director, session)
    expect tab.attribute(css("tr:first-child .gauge circle"), "cx")?.starts_with(case.1) == true
  })
}
