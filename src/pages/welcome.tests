import test_tabs { css, open_tab }
import server/scenarios
import ../account { sign_in_by_form }
import ../main { play }
import ../samples { scored_scene }

with scenarios, test_tabs

test "a visitor can catch all of the demo's moments" {
  play(() => {
    tab = open_tab("/")
    expect tab.texts(css("output")) != ["102 BPM hits 5 of 5"]
    tab.type("Tempo", "96")
    expect tab.texts(css("output")) == ["96 BPM hits 5 of 5"]
  })
}

test "a link to a scene shows nothing of it until one of its crew signs in" {
  play(() => {
    at = scored_scene().at
    tab = open_tab("/films/{at.film_id}/scenes/{at.scene_id}")
    expect not tab.is_visible("The cellar")
    sign_in_by_form(tab, "dan", "a-password")
    expect tab.is_visible("The cellar")
  })
}
