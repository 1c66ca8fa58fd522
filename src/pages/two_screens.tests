// The director has a moment open on one screen, and moves it on another. cut.tests has the scene.
import calls { Edit }
import test_tabs { BrowserTab, css, wait }
import server/scenarios
import ../../share/plan { Spotting }
import ../cut { add_to_start, bell_scene, shot_named }
import ../main { play }
import ../moments { mark_named }
import ../scenes { Session }
import ./reading { landings, open_scene }

with scenarios, test_tabs

fn open_bulb(session: Session) -> BrowserTab {
  tab = open_scene(session.director, session)
  tab.click("Change Bulb")
  tab
}

fn move_bulb(session: Session, shot_name: Str, number: Int) {
  (bulb, shot) = (mark_named(session, "Bulb"), shot_named(session, shot_name))
  moved = Spotting {
    ..bulb.spotting,
    shot_id: shot.id,
    original_frame: shot.original_frame(number),
  }

  _ = session.director.send(
    Server.moments.change(session.at, bulb.id, Edit.of(bulb.spotting, moved))
  )
  wait(5s)
}

test "a typed frame stays when the moment is moved to another shot, whatever was added to either" {
  play(() => {
    session = bell_scene()
    add_to_start(session, each("Stairs", "Door"), 12)
    tab = open_bulb(session)
    tab.type("At frame", "20")
    move_bulb(session, "Door", 50)
    expect tab.value("At frame") == "20"
    for label in ["Save", "Keep mine", "Save"] { tab.click(label) }
    expect tab.texts(css(".place"))[1] == "Door, frame 20"
    expect landings(tab)[1] == "On the beat Bar 3, beat 3"
  })
}
