// Telling apart two people who have the same name.
import test_tabs { becomes_true, BrowserTab, css }
import server/scenarios
import ../account { joined_at }
import ../invitations { accept_first, invite }
import ../main { play }
import ../music { set_tempo }
import ../requests { take_off }
import ../scenes { empty_scene, Session }
import ./reading { open_scene }

with scenarios, test_tabs

fn history_of(tab: BrowserTab) -> List<Text> {
  tab.click("History")
  expect becomes_true(15s, () => tab.count(css(".history li")) > 0)
  tab.texts(css(".history li"))
}

test "a second account with the composer's name is told from her by its address" {
  play(() => {
    session = empty_scene()
    (eve, dan, film_id) = (copy session.editor, copy session.director, copy session.at.film_id)
    set_tempo(session, 90)
    take_off(eve, dan, film_id, :composer)
    invite(eve, film_id, :composer, "eve2")
    second = joined_at("eve2", "Cora")
    for screen in ["/", "/films/{film_id}"] {
      expect not second.open_tab(screen).screen().contains("@")
    }

    expect not second.post_call(Server.invitations.mine()).contains("@")
    accept_first(second)
    set_tempo(Session { ..session, composer: second }, 100)

    lines = history_of(open_scene(dan, session))
    expect lines[0].contains("100 BPM") and lines[0].contains("eve2@example.com")
    expect lines[1].contains("90 BPM") and lines[1].contains("cora@example.com")
    card = copy dan.open_tab("/films/{film_id}").texts(css(".crew li"))[2]
    expect card.contains("Cora") and card.contains("eve2@example.com")
  })
}
