// Someone tries to back out of a change that they've already sent.
import test_tabs { BrowserTab, css, wait }
import server/scenarios
import ../../share/beats { Cue }
import ../films
import ../main { play }
import ../samples { bell_scene }
import ../scenes
import ../sessions { add_mark, latest, Session, set_music, shot_named }
import ./screens { begin_adding, figures, fill_in, Form, press_offline }

with scenarios, test_tabs

test "an addition that's on its way can't be canceled or discarded, and the editor is told so" {
  play(() => {
    session = bell_scene()
    tab = begin_adding(session, "Door", "6")
    press_offline(tab, "Save")
    wait(1s)
    tab.click("Trim Hall")
    expect not tab.is_visible("Discard it") and not tab.is_visible("Cancel")
    expect tab.is_focused(css(".still-saving")) and tab.value("Shot") == "Door"
    expect tab.texts(css(".still-saving")) == ["This is still being saved, and can't be stopped."]
    tab.set_network(:ok)
    wait(20s)
    expect shot_named(session, "Door").kept() == 106
    tab.click("Trim Hall")
    expect tab.is_visible("Cancel") and tab.count(css(".still-saving")) == 0
  })
}

test "once the page has given up on an addition, it can be discarded, and is never saved" {
  play(() => {
    session = bell_scene()
    tab = begin_adding(session, "Door", "6")
    press_offline(tab, "Save")
    wait(41s)
    for label in each<List<Str>>(["Cancel"], ["Trim Hall", "Discard it"]) { tab.click(label) }
    tab.set_network(:ok)
    wait(1m)
    expect shot_named(session, "Door").kept() == 100
  })
}

// The page tries again after 2 seconds, so the first try is still on its way when it's refused.
test "a save that was refused and then canceled isn't saved by a try that arrives later" {
  play(() => {
    session = bell_scene()
    tab = begin_adding(session, "Door", "12")
    tab.set_network(:late_request(20s))
    tab.click("Save")
    set_music(session, Cue { tempo: 150, tolerance: 3 })
    wait(6s)
    tab.click("Cancel")
    set_music(session, Cue {})
    wait(1m)
    expect shot_named(session, "Door").kept() == 100
  })
}

test "a trim that the server never answered can only be closed, and the next form is as usual" {
  play(() => {
    session = bell_scene()
    tab = fill_in(session, :trim)
    tab.set_network(:lost_request(1000))
    tab.click("Save")
    wait(90s)
    expect not offers_way_back(tab)
    expect tab.texts(css(".still-saving")) == ["This may still be saved, and can't be stopped."]
    tab.click("Close")
    tab.click("Trim Hall")
    expect tab.is_visible("Cancel") and tab.count(css(".still-saving")) == 0
  })
}

test "the composer can revert again once music that was in doubt has been saved" {
  play(() => {
    session = bell_scene()
    tab = fill_in(session, :music)
    tab.set_network(:lost_request(1000))
    tab.click("Save music")
    wait(90s)
    tab.set_network(:ok)
    tab.type("Tempo (BPM)", "101")
    expect not offers_way_back(tab)
    tab.click("Save music")
    wait(5s)
    tab.type("Tempo (BPM)", "102")
    tab.click("Revert")
    expect figures(tab)[1] == "101 BPM"
  })
}

test "an editor who closes the question about a drop is still told what becomes of it" {
  play(() => {
    session = bell_scene()
    tab = fill_in(session, :drop)
    tab.set_network(:offline)
    for label in Form.drop.sent_by + ["Close"] {
      tab.click(label)
      wait(1s)
    }

    expect tab.count(css("dialog")) == 0 and not offers_way_back(tab)
    add_mark(session, "Slam", "Door", 8)
    tab.set_network(:ok)
    wait(20s)
    expect tab.screen().contains("That wasn't saved, because it would now lose Slam.")
    expect tab.value("Trim from end") == "6" and tab.is_visible("Cancel")
  })
}

// ## Every form in screens.tests

// Trim on another shot is a way out of the trim form, unless a dialog is in front of it.
fn offers_way_back(tab: BrowserTab) -> Bool {
  if tab.count(css("#trim")) == 1 and tab.count(css("dialog")) == 0 { tab.click("Trim Hall") }
  tab.texts(css("button")).any(label => label is "Cancel" | "Revert" | "Discard it")
}

fn everything_saved(session: Session) -> Text {
  scene = session.editor.send(Server.scenes.one(session.at))
  "{scene.title} {latest(session).id} {session.editor.send(Server.films.mine()).size}"
}

// The last two outlast the page's 30 seconds of trying, and the very last ends with no answer.
table Trouble  | lasts: Duration {
  short_outage | 2s
  long_outage  | 45s
  no_answers   | 45s
  no_replies   | 90s
}

test "a form offers a way back only from a change that's never saved, and otherwise says why not" {
  set_time_limit(3m)
  play(() => {
    session = bell_scene()
    (form, trouble) = (each(Form.all), each(Trouble.all))
    (tab, before) = (fill_in(session, form), everything_saved(session))
    match trouble {
      :short_outage | :long_outage => tab.set_network(:offline)
      :no_answers => tab.set_network(:lost_reply(1000), only: "/_calls/")
      :no_replies => tab.set_network(:lost_reply(1000))
    }

    for label in form.sent_by { tab.click(label) }
    wait(trouble.lasts)
    (is_offered, notes) = (offers_way_back(tab), tab.texts(css(".still-saving")))
    is_open = tab.is_visible(form.field)
    tab.set_network(:ok)
    wait(1m)
    is_saved = everything_saved(session) != before
    expect is_saved == (trouble != :long_outage) and is_offered == not is_saved
    if trouble != :no_replies { expect is_open and notes.is_empty() == not is_saved }
  })
}
