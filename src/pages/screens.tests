// How page tests open a scene's screen and its forms, and read what's there.
import test_tabs { BrowserTab, css, wait }
import server/scenarios { TestClient }
import ../../share/parts { Part }
import ../sessions { Session }

// ## Opening

pub fn open_scene(person: TestClient, session: Session) -> BrowserTab {
  person.open_tab("/films/{session.at.film_id}/scenes/{session.at.scene_id}")
}

pub fn open_trim(session: Session, shot: Str) -> BrowserTab {
  tab = open_scene(session.editor, session)
  tab.click("Trim {shot}")
  tab
}

pub fn begin_adding(session: Session, shot: Str, count: Str) -> BrowserTab {
  tab = open_trim(session, shot)
  tab.type("Add to start", count)
  tab
}

pub fn open_moment(session: Session, label: Str) -> BrowserTab {
  tab = open_scene(session.director, session)
  tab.click("Change {label}")
  tab
}

// Every form that saves something and has a way out, as it's used on `bell_scene`.
pub table Form | part: Part | presses: List<Str>        | field: Str                               | typed: Str | sent_by: List<Str> {
  trim         | :editor    | ["Trim Door"]             | "Trim from end"                          | "6"        | ["Save"]
  drop         | :editor    | ["Trim Door"]             | "Trim from end"                          | "6"        | ["Drop from the cut", "Drop it"]
  paste        | :editor    | ["Paste a list of shots"] | "One on each line, with its frames last" | "Attic 40" | ["Add them"]
  mark         | :director  | ["Mark a moment"]         | "What happens"                           | "Slam"     | ["Mark it"]
  change       | :director  | ["Change Key"]            | "At frame"                               | "36"       | ["Save"]
  relabel      | :director  | ["Change Key"]            | "What happens"                           | "Latch"    | ["Save"]
  delete       | :director  | ["Change Key"]            | "At frame"                               | "36"       | ["Delete", "Delete it"]
  music        | :composer  | []                        | "Tempo (BPM)"                            | "100"      | ["Save music"]
  rename       | :editor    | ["The Long Stair", "More for The cellar", "Rename"] | "Scene's name" | "Attic"    | ["Save"]
  new_film     | :editor    | ["Films", "Start a film"] | "Title"                                  | "Attic"    | ["Start"]
}

pub fn fill_in(session: Session, form: Form) -> BrowserTab {
  people = [copy session.editor, copy session.director, copy session.composer]
  tab = open_scene(people[Int(form.part)], session)
  for label in form.presses { tab.click(label) }
  tab.type(form.field, form.typed)
  tab
}

// ## Pressing

pub fn press_offline(tab: BrowserTab, button: Str) {
  tab.set_network(:offline)
  tab.click(button)
}

// The press is held up until `meanwhile` is done.
pub fn press_late(tab: BrowserTab, button: Str, meanwhile: fn()) {
  press_offline(tab, button)
  meanwhile()
  tab.set_network(:ok)
  wait(20s)
}

// ## Reading

pub fn verdicts(tab: BrowserTab) -> List<Text> { tab.texts(css(".hit-list .verdict")) }

// Each moment's distance and beat, as in "3.00 before Bar 4, beat 1".
pub fn landings(tab: BrowserTab) -> List<Text> {
  (offsets, beats) = (tab.texts(css(".offset")), tab.texts(css(".beat")))
  List.filled_by(offsets.size, i => "{offsets[i]} {beats[i]}")
}

pub fn figures(tab: BrowserTab) -> List<Text> { tab.texts(css(".scoreboard dd")) }

// What the trim form says that its change would do.
pub fn preview(tab: BrowserTab) -> List<Text> { tab.texts(css(".kept, .impact li")) }

// The ranking's rows, as in "119 | 1 of 1 | 3 of 4 | 0.67".
pub fn ranked(tab: BrowserTab) -> List<Text> {
  columns =
    [".tempo", ".must-count", ".hit-count", ".error"].map(it => tab.texts(css(".ranking {it}")))
  List.filled_by(columns[0].size, row => columns.map(column => column[row]).join(" | "))
}

// The bar and beat of each tempo change in the composer's form, and of the end.
pub fn change_places(tab: BrowserTab) -> List<Text> { tab.texts(css(".change-place")) }
