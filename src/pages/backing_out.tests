// Someone tries to back out of a change that they've already sent. cut.tests has the scene.
import test_tabs { BrowserTab, css, wait }
import server/scenarios
import ../cut { bell_scene, shot_named }
import ../main { play }
import ../scenes { Session }
import ./reading { open_scene }

with scenarios, test_tabs

fn add_to_door_offline(session: Session) -> BrowserTab {
  tab = open_scene(session.editor, session)
  tab.click("Trim Door")
  tab.type("Add to start", "6")
  tab.set_network(:offline)
  tab.click("Save")
  wait(1s)
  tab
}

test "an addition that's on its way can't be canceled or discarded, and the editor is told so" {
  play(() => {
    session = bell_scene()
    tab = add_to_door_offline(session)
    tab.click("Trim Hall")
    expect not tab.is_visible("Discard it") and not tab.is_visible("Cancel")
    expect tab.is_focused(css(".still-saving")) and tab.value("Shot") == "Door"
    expect tab.texts(css(".still-saving")) == ["This is still being saved, and can't be stopped."]
    tab.set_network(:ok)
    wait(20s)
    expect shot_named(session, "Door").kept() == 106
    tab.click("Trim Hall")
    expect tab.is_visible("Cancel") and tab.count(css(".still-saving")) == 0
  })
}

test "once the page has given up on an addition, it can be discarded, and is never saved" {
  play(() => {
    session = bell_scene()
    tab = add_to_door_offline(session)
    wait(40s)
    for label in each<List<Str>>(["Cancel"], ["Trim Hall", "Discard it"]) { tab.click(label) }
    tab.set_network(:ok)
    wait(1m)
    expect shot_named(session, "Door").kept() == 100
  })
}
