import test_tabs { becomes_true, css, open_tab }
import server/scenarios
import ./account { join_by_form, joined }
import ./invitations { team }
import ./main { play }

with scenarios, test_tabs

test "a director starts a film and invites a composer, who accepts" {
  play(() => {
    dan = open_tab("/")
    join_by_form(dan, "dan")
    expect dan.is_visible("No films yet")
    dan.click("Start a film")
    dan.type("Title", "The Long Stair")
    dan.type("Your part", "director")
    dan.type("Frame rate", "fps_25")
    dan.click("Start")
    expect dan.is_visible("You're the director") and dan.is_visible("25 frames a second")
    dan.type("Composer's email", "cora@example.com")
    dan.click("Invite the composer")
    expect dan.texts(css(".holder")) == ["dan", "cora@example.com"]

    cora = joined("cora").open_tab("/")
    expect cora.texts(css(".offer p"))
      == ["dan has asked you to be the composer of The Long Stair."]
    cora.click("Accept")
    expect cora.is_visible("You're the composer")
    expect becomes_true(15s, () => dan.texts(css(".holder")) == ["dan", "cora"])
    cora.visit("/")
    expect cora.texts(css(".films h2")) == ["The Long Stair"]
    expect cora.texts(css(".films dd")) == ["Nobody yet", "dan", "cora"]
  })
}

test "people leave a film one by one, and the last deletes it" {
  play(() => {
    crew = team()
    for person in [copy crew.editor, copy crew.director] {
      tab = person.open_tab("/films/{crew.film_id}")
      tab.click("Leave")
      tab.click("Leave it")
      expect tab.is_visible("No films yet")
    }

    cora = crew.composer.open_tab("/films/{crew.film_id}")
    cora.click("Delete film")
    cora.click("Delete it")
    expect cora.is_visible("No films yet")
  })
}
