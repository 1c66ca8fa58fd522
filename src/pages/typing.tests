// What someone has typed stays until they save it or cancel it.
import test_tabs { BrowserTab, css }
import server/scenarios
import ../main { play }
import ../samples { bell_scene, scored_scene }
import ./screens { figures, fill_in, Form, open_scene, open_trim }

with scenarios, test_tabs

test "the editor's unsaved trim lasts through a look at the music" {
  play(() => {
    session = scored_scene()
    tab = open_trim(session, "Hall")
    tab.type("Trim from end", "6")
    tab.click("Music")
    tab.click("Shots")
    expect tab.texts(css(".kept")) == ["Leaves 94 frames in the cut"]
  })
}

test "the tempos are ranked, and can be tried, on a trim that isn't saved" {
  play(() => {
    session = scored_scene()
    tab = open_trim(session, "Hall")
    tab.type("Trim from end", "6")
    tab.click("Music")
    (best, hits) = (copy tab.texts(css(".tempo"))[0], copy tab.texts(css(".hit-count"))[0])
    tab.click("Try {best}")
    expect hits == "3 of 3"
    expect figures(tab) == ["3 of 3", "1 of 1", "{best} BPM", "±2 frames", "00:00:09:18"]
    tab.click("Shots")
    expect figures(tab) == ["2 of 3", "0 of 1", "120 BPM", "±2 frames", "00:00:09:18"]
  })
}

test "the editor is asked before another trim takes the place of one that they've begun" {
  play(() => {
    session = scored_scene()
    tab = open_trim(session, "Stairs")
    tab.click("Trim Hall")
    tab.type("Trim from end", each("6", "600"))
    tab.click("Trim Door")
    tab.click("Discard it")
    expect tab.value("Shot") == "Door" and figures(tab)[4] == "00:00:10:00"
  })
}

table SideForm | opened_by: Str | field: Str {
  new_shot     | "Shots"        | "Frames"
  trim         | "Trim Hall"    | "Trim from end"
  start        | "Music"        | "Start frame"
}

type Detour = see_history | see_shots | try_tempo | press_trim
type Detours = List<Detour> where it.size <= 4

// Each ends on the person's own tab, and backs out of whatever it began.
fn take_detour(tab: BrowserTab, detour: Detour, own_tab: Str) {
  match detour {
    :see_history => tab.click("History")
    :see_shots => tab.click("Shots")
    :try_tempo => {
      tab.click("Music")
      tab.click("Try {tab.texts(css(".ranking .tempo"))[0]}")
    }
    :press_trim => if own_tab == "Shots" {
      tab.click("Trim Door")
      tab.click(if tab.is_visible("Keep it") { "Keep it" } else { "Cancel" })
    }
  }

  tab.click(own_tab)
}

test "what's typed beside the hit list lasts through anything else that's looked at" (
  form: SideForm,
  detours: Detours,
) {
  set_time_limit(3m)
  play(() => {
    session = scored_scene()
    is_composer = form == :start
    tab = open_scene(if is_composer { session.composer } else { session.editor }, session)
    tab.click(form.opened_by)
    tab.type(form.field, "6")
    for detour in detours {
      take_detour(tab, detour, if is_composer { "Music" } else { "Shots" })
    }

    expect tab.is_visible(form.field) and tab.value(form.field) == "6"
  })
}

test "a stray click beside a dialog doesn't throw away what's in it" {
  set_time_limit(3m)
  play(() => {
    form = each<Form>(:new_film, :rename, :paste, :mark, :change, :relabel)
    tab = fill_in(bell_scene(), form)
    tab.point_at(css("dialog"), -20.0, 20.0)
    tab.pointer_down()
    tab.pointer_up()
    expect tab.count(css("dialog")) == 1 and tab.value(form.field) == form.typed
    tab.press("escape")
    expect tab.count(css("dialog")) == 0
  })
}
