// Taking someone off a film, as each of the three sees it.
import test_tabs { becomes_true, BrowserTab, css, wait }
import server/scenarios
import ../invitations { team }
import ../main { play }
import ../requests { ask_about, seen_request }
import ../films
import ../leaving

with scenarios, test_tabs

fn requests_on(tab: BrowserTab) -> List<Text> { tab.texts(css(".request p")) }

test "all three see a request, and once it's agreed its subject loses the screen that they have open" {
  play(() => {
    crew = team()
    address = "/films/{crew.film_id}"
    (eve, dan, cora) = (
      crew.editor.open_tab(address),
      crew.director.open_tab(address),
      crew.composer.open_tab(address),
    )
    eve.click("Ask to remove the composer")
    eve.click("Ask")
    wait(1s)
    for tab in [copy eve, copy dan, copy cora] {
      expect requests_on(tab)
        == ["Eve (eve@example.com) has asked to take Cora (cora@example.com) off the film."]
    }

    expect eve.texts(css(".request button")) == ["Withdraw"]
    expect dan.texts(css(".request button")) == ["Decline", "Agree"]
    expect cora.count(css(".request button")) == 0
    dan.click("Agree to remove the composer")
    dan.click("Take off")
    expect becomes_true(
      15s,
      () => cora.is_visible("You aren't on this film, or it has been deleted."),
    )
    expect eve.is_visible("Invite the composer") and requests_on(eve).is_empty()
  })
}

test "a request is declined, and the next is withdrawn" {
  play(() => {
    crew = team()
    ask_about(crew.composer, crew.film_id, :editor)
    dan = crew.director.open_tab("/films/{crew.film_id}")
    dan.click("Decline to remove the editor")
    expect requests_on(dan).is_empty()
    dan.click("Ask to remove the composer")
    dan.click("Ask")
    expect requests_on(dan)
      == ["Dan (dan@example.com) has asked to take Cora (cora@example.com) off the film."]
    dan.click("Withdraw the request about the composer")
    expect requests_on(dan).is_empty() and dan.count(css(".holder")) == 3
  })
}

test "someone who agrees from an old screen is told that the request has ended" {
  play(() => {
    crew = team()
    ask_about(crew.editor, crew.film_id, :composer)
    dan = crew.director.open_tab("/films/{crew.film_id}")
    dan.set_network(:offline)
    crew.editor.send(Server.requests.withdraw(seen_request(crew.editor, crew.film_id, :composer)))
    dan.click("Agree to remove the composer")
    dan.click("Take off")
    dan.set_network(:ok)
    wait(1s)
    expect dan.screen().contains("That request has ended") and requests_on(dan).is_empty()
    expect crew.composer.send(Server.films.mine()).size == 1
  })
}

test "the question goes, with a notice, if its request ends while it's open" {
  play(() => {
    crew = team()
    ask_about(crew.editor, crew.film_id, :composer)
    dan = crew.director.open_tab("/films/{crew.film_id}")
    dan.click("Agree to remove the composer")
    crew.editor.send(Server.requests.withdraw(seen_request(crew.editor, crew.film_id, :composer)))
    if each(false, true) { ask_about(crew.editor, crew.film_id, :composer) }
    wait(1s)
    expect not dan.is_visible("Take off")
    expect dan.screen().contains("This page changed before you could answer")
  })
}

test "one of two people is told why they can't ask" {
  play(() => {
    crew = team()
    crew.editor.send(Server.leaving.leave(crew.film_id))
    dan = crew.director.open_tab("/films/{crew.film_id}")
    dan.click("Ask to remove the composer")
    dan.click("Ask")
    expect dan.screen().contains("only two people are on this film") and requests_on(dan).is_empty()
  })
}
