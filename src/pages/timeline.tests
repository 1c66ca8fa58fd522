import test_tabs { BrowserTab, css, wait }
import server/scenarios
import ../../share/beats { Cue }
import ../main { play }
import ../samples { change, scored_scene, slowed, stair_scene }
import ../sessions { add_to_start, set_music, trim_shot }
import ./screens { open_scene }

with scenarios, test_tabs

// The frame at which the middle of something is drawn, when `frames` are in view from `first`.
fn drawn_at(tab: BrowserTab, selector: Str, frames: Int, first: Int = 0) -> Int {
  (tracks, box) = (tab.bounding_box(css(".tracks")), tab.bounding_box(css(selector)))
  share = (box.x + box.width / 2.0 - tracks.x) / tracks.width
  first + (share * F64(frames)).round().to_int_clamped(-9999, 9999)
}

test "shots, beats and moments are drawn at their frames" {
  play(() => {
    session = scored_scene()
    trim_shot(session, "Hall", tail: 6)
    tab = open_scene(session.composer, session)
    expect tab.texts(css(".clip span")) == ["94", "60", "80"]
    expect drawn_at(tab, ".clip:nth-child(2)", 234) == 124
    expect tab.count(css(".pulse")) == 20
      and tab.texts(css(".pulse span")) == ["1", "2", "3", "4", "5"]
    expect drawn_at(tab, ".pulse:nth-child(11)", 234) == 120
    band =
      tab.bounding_box(css(".pulse:nth-child(11)")).width / tab.bounding_box(css(".tracks")).width
    expect (band * 234.0).round() == 4.0
    expect drawn_at(tab, ".stem.verdict-lost", 234) == 115

    // The moment that's gone is drawn at the cut that took it.
    expect drawn_at(tab, ".stem.verdict-trimmed", 234) == 94
  })
}

test "a moment that's trimmed off a shot's start is drawn at that start" {
  play(() => {
    session = scored_scene()
    trim_shot(session, "Door", head: 30)
    expect drawn_at(open_scene(session.editor, session), ".stem.verdict-trimmed", 210) == 100
  })
}

test "frames that are added to a shot's start are pointed at, marked and drawn like any others" {
  play(() => {
    session = scored_scene()
    add_to_start(session, "Door", 40)
    tab = open_scene(session.director, session)
    tab.point_at(css(".tracks"), tab.bounding_box(css(".tracks")).width * 105.5 / 280.0, 130.0)
    expect tab.texts(css(".readout")) == ["00:00:04:09 · Door, frame 5"]
    tab.pointer_down()
    tab.pointer_up()
    expect tab.value("At frame") == "5"
    tab.type("What happens", "Creak")
    tab.click("Mark it")
    expect tab.texts(css(".place"))[2..4] == ["Door, frame 5", "Door, frame 61"]

    // The slam is now off the shot's end, though its original frame is before the trim from start.
    trim_shot(session, "Door", head: 30, tail: 50)
    wait(5s)
    expect [3, 4].map(number => drawn_at(tab, ".stem:nth-child({number} of .stem)", 200))
      == [100, 120]
  })
}

test "zooming shows a part of the scene, and pointing names a frame" {
  play(() => {
    session = scored_scene()
    tab = open_scene(session.composer, session)
    tab.type("Show from", "500")
    expect tab.texts(css(".pinned-label .pin")) == ["3", "4"]
    expect drawn_at(tab, ".stem.verdict-miss", 120, first: 120) == 186
    tracks = tab.bounding_box(css(".tracks"))
    tab.point_at(css(".tracks"), tracks.width * 10.5 / 120.0, 130.0)
    expect tab.texts(css(".readout")) == ["00:00:05:10 · Door, frame 30"]
  })
}

test "the playhead crosses the scene in real time, and can be stopped" {
  set_time_limit(2m)
  play(() => {
    session = scored_scene()
    tab = open_scene(session.director, session)
    tab.set_frame_rate(8)
    tab.click("Play")
    wait(5s)

    // Five seconds are 120 frames, less a lead of 3.6 and up to two of the screen's, which are 3
    // each.
    expect 110 <= drawn_at(tab, ".playhead", 240) <= 117
    wait(6s)
    expect tab.count(css(".playhead")) == 0
    tab.click("Play")
    wait(1s)
    tab.click("Stop")
    expect tab.count(css(".playhead")) == 0
  })
}

test "each tempo and the end are marked at their beats, and no beat is drawn after the end" {
  play(() => {
    session = stair_scene()
    set_music(session, Cue { ..slowed(), last_beat: 11 })
    tab = open_scene(session.director, session)
    expect tab.texts(css(".tempo-mark")) == ["120", "96", "End"]
    expect drawn_at(tab, ".tempo-stem.tempo-row-1", 400) == 96
    expect drawn_at(tab, ".tempo-stem.tempo-row-2", 400) == 141
    expect tab.count(css(".pulse")) == 12 and drawn_at(tab, ".pulse:nth-child(10)", 400) == 111
    tab.type("Show from", "300")
    expect tab.texts(css(".tempo-mark")) == ["End"]
  })
}

test "a tempo that's marked near the scene's end can be read on a phone" {
  play(() => {
    session = stair_scene()
    set_music(session, Cue { changes: [change(32, 187.25)], last_beat: 34 })
    tab = open_scene(session.director, session)
    tab.resize(360, 740)
    expect tab.texts(css(".tempo-mark")) == ["120", "187.25", "End"]
    lanes = tab.bounding_box(css(".lanes"))
    for row in 1..=2 {
      label = css(".tempo-mark.tempo-row-{row}")
      box = tab.bounding_box(label)
      expect not tab.overflows_horizontally(label) and box.x + box.width <= lanes.x + lanes.width
    }
  })
}
