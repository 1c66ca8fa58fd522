// The director or the editor tries a tempo while the composer saves others.
import test_tabs { BrowserTab, css, wait }
import server/scenarios { TestClient }
import ../../share/beats { Cue, Hundredths }
import ../main { play }
import ../samples { bell_scene, change }
import ../sessions { Session, set_music }
import ./screens { figures, open_scene, verdicts }

with scenarios, test_tabs

fn open_music(person: TestClient, session: Session) -> BrowserTab {
  tab = open_scene(person, session)
  tab.click("Music")
  tab
}

fn save_and_wait(session: Session, cue: Cue) {
  set_music(session, cue)
  wait(5s)
}

// The ranking has ten tempos to a page.
fn try_tempo(tab: BrowserTab, tempo: Int) {
  while not tab.is_visible("Try {tempo}") and not tab.is_disabled("Previous page") {
    tab.click("Previous page")
  }

  while not tab.is_visible("Try {tempo}") { tab.click("Next page") }
  tab.click("Try {tempo}")
}

fn is_trying(tab: BrowserTab) -> Bool {
  is_said = tab.is_visible("Trying a change that isn't saved")
  expect tab.is_visible("Stop trying") == is_said
  is_said
}

test "a trial ends for good once its tempo is the saved one" {
  play(() => {
    session = bell_scene()
    tab = open_music(if each(true, false) { session.director } else { session.editor }, session)
    try_tempo(tab, 123)
    if each(true, false) { save_and_wait(session, Cue { tempo: 123 }) } else { try_tempo(tab, 120) }
    save_and_wait(session, Cue { tempo: 100 })
    expect figures(tab)[..2] == ["1 of 3", "100 BPM"] and not is_trying(tab)
    expect verdicts(tab) == ["Miss", "Miss", "Hit"]
  })
}

test "a trial goes on while the composer saves other tempos" {
  play(() => {
    session = bell_scene()
    tab = open_music(session.director, session)
    try_tempo(tab, 123)
    save_and_wait(session, Cue { tempo: 100 })
    expect figures(tab)[..2] == ["2 of 3", "123 BPM"] and is_trying(tab)
  })
}

test "a trial ends for good once its section is removed" {
  play(() => {
    session = bell_scene()
    set_music(session, Cue { changes: [change(8, 96)] })
    tab = open_music(session.director, session)
    tab.type("Section to rank", "8")
    try_tempo(tab, 98)
    expect figures(tab)[1] == "98 to 120 BPM"
    save_and_wait(session, Cue {})
    save_and_wait(session, Cue { changes: [change(8, 60)] })
    expect figures(tab)[1] == "60 to 120 BPM" and not is_trying(tab)
  })
}

// ## A plain model of a trial

type Near = Int where 119 <= it <= 121

type Step = try_first(Near) | try_second(Near) | save(first: Near, second: Near?)

type Steps = List<Step> where it.size <= 6

// `saved` has each section's tempo, and `trial` is a section and a tempo.
data Model { saved: List<Int> = [120, 119], trial: (Size, Int)? = none }

fn Model.after(self, step: Step) -> Model {
  var next = copy self
  match step {
    :try_first(tempo) => next.trial = (0, tempo)
    :try_second(tempo) => if @saved.size == 2 { next.trial = (1, tempo) }
    :save(first, none) => next.saved = [first]
    :save(first, some(second)) => next.saved = [first, second]
  }

  if next.trial is some((section, tempo)) and (next.saved.get(section) else tempo) == tempo {
    next.trial = none
  }

  next
}

fn cue_of(tempos: [Int]) -> Cue {
  exact = tempos.map(tempo => Hundredths.units(tempo * 100))
  Cue { tempo: exact[0], changes: exact[1..].map(it => change(8, it)), slowest: 119, fastest: 121 }
}

test "a screen is scored at the saved tempos, but for a trial that has never ended" (steps: Steps) {
  set_time_limit(3m)
  play(() => {
    session = bell_scene()
    var model = Model {}
    set_music(session, cue_of(model.saved))
    tab = open_music(session.director, session)
    for step in steps {
      model = model.after(step)
      match step {
        :try_first(tempo) => {
          if model.saved.size == 2 { tab.type("Section to rank", "0") }
          try_tempo(tab, tempo)
        }
        :try_second(tempo) => if model.saved.size == 2 {
          tab.type("Section to rank", "8")
          try_tempo(tab, tempo)
        }
        :save(_, _) => save_and_wait(session, cue_of(model.saved))
      }

      var shown = copy model.saved
      if model.trial is some((section, tempo)) { shown[section] = tempo }
      (slowest, fastest) = (shown.min() else 0, shown.max() else 0)
      tempos = if slowest == fastest { "{slowest} BPM" } else { "{slowest} to {fastest} BPM" }
      expect figures(tab)[1] == tempos and is_trying(tab) == (model.trial is not none)
    }
  })
}
