// The director has a moment open on one screen, and moves it on another. cut.tests has the scene.
import calls { Edit }
import test_tabs { BrowserTab, css, wait }
import server/scenarios
import ../../share/plan { Spotting }
import ../cut { add_to_start, bell_scene, shot_named }
import ../main { play }
import ../moments { mark_named }
import ../scenes { Session }
import ./reading { landings, open_scene }

with scenarios, test_tabs

fn open_bulb(session: Session) -> BrowserTab {
  tab = open_scene(session.director, session)
  tab.click("Change Bulb")
  tab
}

fn move_bulb(session: Session, shot_name: Str, number: Int) {
  (bulb, shot) = (mark_named(session, "Bulb"), shot_named(session, shot_name))
  moved = Spotting {
    ..bulb.spotting,
    shot_id: shot.id,
    original_frame: shot.original_frame(number),
  }

  _ = session.director.send(
    Server.moments.change(session.at, bulb.id, Edit.of(bulb.spotting, moved))
  )
  wait(5s)
}

test "a typed frame stays when the moment is moved to another shot, whatever was added to either" {
  play(() => {
    session = bell_scene()
    add_to_start(session, each("Stairs", "Door"), 12)
    tab = open_bulb(session)
    tab.type("At frame", "20")
    move_bulb(session, "Door", 50)
    expect tab.value("At frame") == "20"
    for label in ["Save", "Keep mine", "Save"] { tab.click(label) }
    expect tab.texts(css(".place"))[1] == "Door, frame 20"
    expect landings(tab)[1] == "On the beat Bar 3, beat 3"
  })
}

// ## A plain model of the form, which knows only the numbers that people see

table Take | title: Str {
  door     | "Door"
  stairs   | "Stairs"
}

// Frames are added four at a time, so one shot's number is often another's original frame.
type Fours = Int where 1 <= it <= 3

type Step = choose(Take) | move_elsewhere(Take, Fours) | add_four(Take)
type Steps = List<Step> where it.size <= 4

test "a typed frame only goes up as frames are added to the form's shot, and is what's saved" (
  added_before: Take?,
  typed: Fours,
  steps: Steps,
) {
  set_time_limit(3m)
  play(() => {
    session = bell_scene()
    if added_before is some(shot) { add_to_start(session, shot.title, 4) }
    tab = open_bulb(session)
    var number = 4 * typed
    tab.type("At frame", "")
    tab.type("At frame", "{number}")
    for step in steps {
      match step {
        :choose(shot) => tab.type("In shot", shot_named(session, shot.title).id)
        :move_elsewhere(shot, fours) => move_bulb(session, shot.title, 4 * fours)
        :add_four(shot) => {
          if tab.value("In shot") == shot_named(session, shot.title).id { number += 4 }
          add_to_start(session, shot.title, 4)
          wait(5s)
        }
      }

      expect tab.value("At frame") == "{number}"
    }

    shot = session.plan().shot(tab.value("In shot")) else panic("the form's shot is in the scene")
    tab.click("Save")
    while tab.count(css(".field-error button")) > 0 {
      tab.click(css("dialog :nth-child(1 of :has(.field-error button)) button", text: "Keep mine"))
    }

    if tab.count(css("dialog")) > 0 { tab.click("Save") }
    saved = mark_named(session, "Bulb").spotting
    expect saved.shot_id == shot.id and shot.number_of(saved.original_frame) == number
  })
}
