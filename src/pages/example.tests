// README.md's example, step by step. If either of them changes, so should the other.
import test_tabs { css, open_tab }
import server/scenarios
import ../account { join_by_form, sign_in_by_form }
import ../main { play }
import ./screens { figures, landings, preview, verdicts }

with scenarios, test_tabs

test "three people go from no accounts to a scene's best tempo, and a trim that loses a hit" {
  play(() => {
    tab = open_tab("/")
    join_by_form(tab, "Eve")
    tab.click("Start a film")
    tab.type("Title", "The Long Stair")
    tab.click("Start")
    tab.type("Director's email", "dan@example.com")
    tab.click("Invite the director")
    tab.type("Composer's email", "cora@example.com")
    tab.click("Invite the composer")

    tab.type("New scene", "The cellar")
    tab.click("Add scene")
    tab.click("Paste a list of shots")
    tab.type(css("textarea"), "Hall 100\nDoor 100\nStairs 200")
    tab.click("Add them")
    expect figures(tab) == ["00:00:16:16"]
    tab.click("Sign out")

    join_by_form(tab, "Dan")
    for label in ["Accept", "The cellar"] { tab.click(label) }
    moments = [("Key", "Hall", "45"), ("Slam", "Door", "20"), ("Bulb", "Stairs", "55")]
    for (label, shot, frame) in moments {
      tab.click("Mark a moment")
      tab.type("What happens", label)
      tab.type("In shot", shot)
      tab.type("At frame", frame)
      tab.click("Mark it")
    }

    expect tab.texts(css(".scene-frame")) == ["Frame 45", "Frame 120", "Frame 255"]
    tab.click("Sign out")

    join_by_form(tab, "Cora")
    for label in ["Accept", "The cellar"] { tab.click(label) }
    expect figures(tab)[..3] == ["1 of 3", "120 BPM", "±2 frames"]
    expect verdicts(tab) == ["Miss", "Hit", "Miss"]
    expect tab.is_visible("Tempos from 80 to 140, best first")
    expect (tab.texts(css(".tempo"))[0], tab.texts(css(".hit-count"))[0]) == ("96", "3 of 3")
    for label in ["Try 96", "Save music"] { tab.click(label) }
    expect tab.texts(css(".offset")) == List.filled(3, Text("On the beat"))
    tab.click("Sign out")

    sign_in_by_form(tab, "eve", "a-password")
    for label in ["The Long Stair", "The cellar", "Trim Stairs"] { tab.click(label) }
    tab.type("Trim from start", "4")
    expect preview(tab)[1..] == ["Loses 1 hit: Bulb"]
    expect tab.texts(css(".advice button")) == ["2 from the start", "13 from the start"]
    tab.click("Save")
    expect figures(tab)[0] == "2 of 3" and landings(tab)[2] == "4.00 before Bar 5, beat 2"
    expect tab.texts(css(".losses :is(strong, p, .badge)")) == [
      "1 hit lost to the cut",
      "Eve trimmed “Stairs” from 200 to 196 frames; left 4 off the start, which lost:",
      "Bulb",
    ]
  })
}
