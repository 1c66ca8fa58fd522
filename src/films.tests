import test_tabs { css, open_tab }
import server/scenarios
import ./account { join_by_form, joined }
import ./main { play }

with scenarios, test_tabs

test "someone who joins can start a film, which nobody else sees" {
  play(() => {
    tab = open_tab("/")
    join_by_form(tab, "eve")
    expect tab.is_visible("No films yet")
    tab.click("Start a film")
    tab.type("Title", "The Long Stair")
    tab.click("Start")
    expect tab.texts(css(".films h2")) == ["The Long Stair"]
    expect joined("mal").send(Server.films.mine()).is_empty()
  })
}
