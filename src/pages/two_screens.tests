// The director has a moment open on one screen, and moves it on another.
import calls { Seen }
import test_tabs { BrowserTab, css, wait }
import server/scenarios
import ../cut
import ../main { play }
import ../samples { bell_scene }
import ../sessions { add_to_start, mark_named, move_mark, Session, shot_named }
import ./screens { landings, open_moment }

with scenarios, test_tabs

// Where Stet asks what to keep.
const about_shot = ".where > .field-error"
const about_frame = ".where > div .field-error"

// It waits for the open screen to hear of it.
fn move_bulb(session: Session, shot: Str, frame: Int) {
  move_mark(session, "Bulb", shot, frame)
  wait(5s)
}

test "a typed frame stays when the moment is moved to another shot, whatever was added to either" {
  play(() => {
    session = bell_scene()
    add_to_start(session, each("Stairs", "Door"), 12)
    tab = open_moment(session, "Bulb")
    tab.type("At frame", "20")
    move_bulb(session, "Door", 50)
    expect tab.value("At frame") == "20"
    for label in ["Save", "Keep mine", "Save"] { tab.click(label) }
    expect tab.texts(css(".place"))[1] == "Door, frame 20"
    expect landings(tab)[1] == "On the beat Bar 3, beat 3"
  })
}

test "a frame that isn't typed, or is given up, is the other screen's number in the form's shot" {
  play(() => {
    session = bell_scene()
    added = each(0, 12)
    add_to_start(session, "Stairs", added)
    tab = open_moment(session, "Bulb")
    (choice, is_typed) = (each("Stairs", "Hall"), each(true, false))
    tab.type("In shot", shot_named(session, choice).id)
    if is_typed { tab.type("At frame", "20") }
    move_bulb(session, "Stairs", 30)
    if tab.value("At frame") != "30" {
      for label in ["Save", "Use theirs"] { tab.click(label) }
    }

    expect tab.value("At frame") == "30"
    move_bulb(session, "Stairs", 40)
    expect tab.value("At frame") == if choice == "Hall" and added > 0 { "30" } else { "40" }
  })
}

test "a typed frame that the other screen has matched and left isn't held against Use theirs" {
  play(() => {
    session = bell_scene()
    tab = open_moment(session, "Bulb")
    tab.type("At frame", "20")
    for number in [20, 30, 40] { move_bulb(session, "Stairs", number) }
    expect tab.value("At frame") == "20"
    for label in ["Save", "Use theirs"] { tab.click(label) }
    expect tab.value("At frame") == "40"
  })
}

test "a frame that's typed as it was saved stays when the other screen moves it, and is asked about" {
  play(() => {
    session = bell_scene()
    tab = open_moment(session, "Bulb")
    for text in ["", "4"] { tab.type("At frame", text) }
    move_bulb(session, "Stairs", 30)
    expect tab.value("At frame") == "4"
    tab.click("Save")
    expect tab.texts(css("{about_frame} button")) == ["Keep mine", "Use theirs"]
  })
}

test "the shot and the frame can each be kept or given up, in either order" {
  play(() => {
    session = bell_scene()
    add_to_start(session, each("Stairs", "Door", "Hall"), 12)
    tab = open_moment(session, "Bulb")
    tab.type("In shot", shot_named(session, "Hall").id)
    tab.type("At frame", "20")
    move_bulb(session, "Door", 50)
    tab.click("Save")
    (keeps_shot, keeps_frame) = (each(true, false), each(true, false))
    answers = [(about_shot, keeps_shot), (about_frame, keeps_frame)]
    for i in each([0, 1], [1, 0]) {
      (question, keeps) = answers[i]
      tab.click(css("{question} button", text: if keeps { "Keep mine" } else { "Use theirs" }))
    }

    tab.click("Save")
    place = "{if keeps_shot { "Hall" } else { "Door" }}, frame {if keeps_frame { 20 } else { 50 }}"
    expect tab.texts(css(".place")).has(place) and tab.count(css("dialog")) == 0
  })
}

test "a moment whose place hasn't been touched follows the other screen's move" {
  play(() => {
    session = bell_scene()
    add_to_start(session, "Stairs", 12)
    tab = open_moment(session, "Bulb")
    if each(true, false) {
      for name in ["Hall", "Stairs"] { tab.type("In shot", shot_named(session, name).id) }
    }

    number = each(4, 50)
    move_bulb(session, "Door", number)
    expect tab.value("In shot") == shot_named(session, "Door").id
    expect tab.value("At frame") == "{number}"
  })
}

test "a typed frame stays when its shot is deleted, and goes to the next that's chosen" {
  play(() => {
    session = bell_scene()
    tab = open_moment(session, "Bulb")
    tab.type("In shot", shot_named(session, "Door").id)
    tab.type("At frame", "8")
    add_to_start(session, "Door", 12)
    wait(5s)
    session.editor.send(Server.cut.delete(session.at, Seen.of(shot_named(session, "Door"))))
    wait(5s)
    expect tab.value("At frame") == "20"
    tab.type("In shot", shot_named(session, "Hall").id)
    tab.click("Save")
    expect tab.texts(css(".place"))[0] == "Hall, frame 20"
  })
}

// ## A plain model of the form, which knows only the numbers that people see

table Take | title: Str {
  door     | "Door"
  stairs   | "Stairs"
}

// Frames are added four at a time, so one shot's number is often another's original frame.
type Fours = Int where 1 <= it <= 3

type Step = choose(Take) | move_elsewhere(Take, Fours) | add_four(Take)
type Steps = List<Step> where it.size <= 4

test "a typed frame only goes up as frames are added to the form's shot, and is what's saved" (
  added_before: Take?,
  typed: Fours,
  steps: Steps,
) {
  set_time_limit(3m)
  play(() => {
    session = bell_scene()
    if added_before is some(shot) { add_to_start(session, shot.title, 4) }
    tab = open_moment(session, "Bulb")
    var number = 4 * typed
    tab.type("At frame", "")
    tab.type("At frame", "{number}")
    for step in steps {
      match step {
        :choose(shot) => tab.type("In shot", shot_named(session, shot.title).id)
        :move_elsewhere(shot, fours) => move_bulb(session, shot.title, 4 * fours)
        :add_four(shot) => {
          if tab.value("In shot") == shot_named(session, shot.title).id { number += 4 }
          add_to_start(session, shot.title, 4)
          wait(5s)
        }
      }

      expect tab.value("At frame") == "{number}"
    }

    shot = session.plan().shot(tab.value("In shot")) else panic("the form's shot is in the scene")
    tab.click("Save")
    for question in [about_shot, about_frame] {
      keep_mine = css("{question} button", text: "Keep mine")
      if tab.count(keep_mine) > 0 { tab.click(keep_mine) }
    }

    if tab.count(css("dialog")) > 0 { tab.click("Save") }
    saved = mark_named(session, "Bulb").spotting
    expect saved.shot_id == shot.id and shot.number_of(saved.original_frame) == number
  })
}
