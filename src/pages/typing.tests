// What someone has typed stays until they save it or cancel it.
import test_tabs { css }
import server/scenarios
import ../main { play }
import ../music { scored_scene }
import ./reading { open_scene }

with scenarios, test_tabs

test "the editor's unsaved trim lasts through a look at the music" {
  play(() => {
    session = scored_scene()
    tab = open_scene(session.editor, session)
    tab.click("Trim Hall")
    tab.type("Trim from end", "6")
    tab.click("Music")
    tab.click("Shots")
    expect tab.texts(css(".kept")) == ["Leaves 94 frames in the cut"]
  })
}
