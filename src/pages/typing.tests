// What someone has typed stays until they save it or cancel it.
import test_tabs { BrowserTab, css }
import server/scenarios
import ../main { play }
import ../samples { scored_scene }
import ../sessions { Session }
import ./reading { figures, open_scene }

with scenarios, test_tabs

test "the editor's unsaved trim lasts through a look at the music" {
  play(() => {
    session = scored_scene()
    tab = open_scene(session.editor, session)
    tab.click("Trim Hall")
    tab.type("Trim from end", "6")
    tab.click("Music")
    tab.click("Shots")
    expect tab.texts(css(".kept")) == ["Leaves 94 frames in the cut"]
  })
}

test "the tempos are ranked, and can be tried, on a trim that isn't saved" {
  play(() => {
    session = scored_scene()
    tab = open_scene(session.editor, session)
    tab.click("Trim Hall")
    tab.type("Trim from end", "6")
    tab.click("Music")
    (best, hits) = (copy tab.texts(css(".tempo"))[0], copy tab.texts(css(".hit-count"))[0])
    tab.click("Try {best}")
    expect hits == "3 of 3"
    expect figures(tab) == ["3 of 3", "1 of 1", "{best} BPM", "±2 frames", "00:00:09:18"]
    tab.click("Shots")
    expect figures(tab) == ["2 of 3", "0 of 1", "120 BPM", "±2 frames", "00:00:09:18"]
  })
}

test "the editor is asked before another trim takes the place of one that they've begun" {
  play(() => {
    session = scored_scene()
    tab = open_scene(session.editor, session)
    tab.click("Trim Stairs")
    tab.click("Trim Hall")
    tab.type("Trim from end", each("6", "600"))
    tab.click("Trim Door")
    tab.click("Discard it")
    expect tab.value("Shot") == "Door" and figures(tab)[4] == "00:00:10:00"
  })
}

table Entry | opened_by: Str | field: Str {
  new_shot  | "Shots"        | "Frames"
  trim      | "Trim Hall"    | "Trim from end"
  start     | "Music"        | "Start frame"
}

type Detour = see_history | see_shots | try_tempo | press_trim
type Detours = List<Detour> where it.size <= 4

// Each ends on the person's own tab, and backs out of whatever it began.
fn take_detour(tab: BrowserTab, detour: Detour, own_tab: Str) {
  match detour {
    :see_history => tab.click("History")
    :see_shots => tab.click("Shots")
    :try_tempo => {
      tab.click("Music")
      tab.click("Try {tab.texts(css(".ranking .tempo"))[0]}")
    }
    :press_trim => if own_tab == "Shots" {
      tab.click("Trim Door")
      tab.click(if tab.is_visible("Keep it") { "Keep it" } else { "Cancel" })
    }
  }

  tab.click(own_tab)
}

test "what's typed beside the hit list lasts through anything else that's looked at" (
  entry: Entry,
  detours: Detours,
) {
  set_time_limit(3m)
  play(() => {
    session = scored_scene()
    is_composer = entry == :start
    tab = open_scene(if is_composer { session.composer } else { session.editor }, session)
    tab.click(entry.opened_by)
    tab.type(entry.field, "6")
    for detour in detours {
      take_detour(tab, detour, if is_composer { "Music" } else { "Shots" })
    }

    expect tab.is_visible(entry.field) and tab.value(entry.field) == "6"
  })
}

table Dialog | field: Str {
  new_film   | "Title"
  rename     | "Scene's name"
  paste      | "One on each line, with its frames last"
  mark       | "What happens"
  change     | "What happens"
}

fn open_dialog(session: Session, dialog: Dialog) -> BrowserTab {
  tab = open_scene(if dialog == :paste { session.editor } else { session.director }, session)
  presses: List<Str> = match dialog {
    :new_film => ["Films", "Start a film"]
    :rename => ["The Long Stair", "More for The cellar", "Rename"]
    :paste => ["Paste a list of shots"]
    :mark => ["Mark a moment"]
    :change => ["Change Key turns"]
  }

  for label in presses { tab.click(label) }
  tab
}

test "a stray click beside a dialog doesn't throw away what's in it" {
  set_time_limit(3m)
  play(() => {
    dialog = each(Dialog.all)
    tab = open_dialog(scored_scene(), dialog)
    tab.type(dialog.field, "Attic 40")
    tab.point_at(css("dialog"), -20.0, 20.0)
    tab.pointer_down()
    tab.pointer_up()
    expect tab.count(css("dialog")) == 1 and tab.value(dialog.field) == "Attic 40"
    tab.press("escape")
    expect tab.count(css("dialog")) == 0
  })
}
