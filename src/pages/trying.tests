// The director or the editor tries a tempo while the composer saves others. cut.tests has the
// scene.
import test_tabs { BrowserTab, css, wait }
import server/scenarios { TestClient }
import ../../share/beats { Cue }
import ../cut { bell_scene }
import ../main { play }
import ../music { change, set_music }
import ../scenes { Session }
import ./reading { figures, open_scene, verdicts }

with scenarios, test_tabs

fn open_music(person: TestClient, session: Session) -> BrowserTab {
  tab = open_scene(person, session)
  tab.click("Music")
  tab
}

fn save_and_wait(session: Session, cue: Cue) {
  set_music(session, cue)
  wait(5s)
}

// The ranking has ten tempos to a page.
fn try_tempo(tab: BrowserTab, tempo: Int) {
  while not tab.is_visible("Try {tempo}") and not tab.is_disabled("Previous page") {
    tab.click("Previous page")
  }

  while not tab.is_visible("Try {tempo}") { tab.click("Next page") }
  tab.click("Try {tempo}")
}

fn is_trying(tab: BrowserTab) -> Bool {
  is_said = tab.is_visible("Trying a change that isn't saved")
  expect tab.is_visible("Stop trying") == is_said
  is_said
}

test "a trial ends for good once its tempo is the saved one" {
  play(() => {
    session = bell_scene()
    tab = open_music(if each(true, false) { session.director } else { session.editor }, session)
    try_tempo(tab, 123)
    if each(true, false) { save_and_wait(session, Cue { tempo: 123 }) } else { try_tempo(tab, 120) }
    save_and_wait(session, Cue { tempo: 100 })
    expect figures(tab)[..2] == ["1 of 3", "100 BPM"] and not is_trying(tab)
    expect verdicts(tab) == ["Miss", "Miss", "Hit"]
  })
}

test "a trial goes on while the composer saves other tempos" {
  play(() => {
    session = bell_scene()
    tab = open_music(session.director, session)
    try_tempo(tab, 123)
    save_and_wait(session, Cue { tempo: 100 })
    expect figures(tab)[..2] == ["2 of 3", "123 BPM"] and is_trying(tab)
  })
}

test "a trial ends for good once its section is removed" {
  play(() => {
    session = bell_scene()
    set_music(session, Cue { changes: [change(8, 96)] })
    tab = open_music(session.director, session)
    tab.type("Section to rank", "8")
    try_tempo(tab, 98)
    expect figures(tab)[1] == "98 to 120 BPM"
    save_and_wait(session, Cue {})
    save_and_wait(session, Cue { changes: [change(8, 60)] })
    expect figures(tab)[1] == "60 to 120 BPM" and not is_trying(tab)
  })
}
