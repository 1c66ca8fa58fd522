// Telling apart two people who have the same name.
import test_tabs { becomes_true, BrowserTab, css }
import server/scenarios { kill, start }
import ../../share/beats { Hundredths }
import ../account { joined_at }
import ../invitations { accept_first, invite }
import ../leaving
import ../main { play }
import ../requests { ask_about, take_off }
import ../samples { empty_scene }
import ../sessions { Session, set_tempo }
import ./screens { open_scene }

with scenarios, test_tabs

fn history_of(tab: BrowserTab) -> List<Text> {
  tab.click("History")
  expect becomes_true(15s, () => tab.count(css(".history li")) > 0)
  tab.texts(css(".history li"))
}

test "a second account with the composer's name is told from her by its address" {
  play(() => {
    session = empty_scene()
    (eve, dan, film_id) = (copy session.editor, copy session.director, copy session.at.film_id)
    set_tempo(session, 90)
    take_off(eve, dan, film_id, :composer)
    invite(eve, film_id, :composer, "eve2")
    second = joined_at("eve2", "Cora")
    for screen in ["/", "/films/{film_id}"] {
      expect not second.open_tab(screen).screen().contains("@")
    }

    expect not second.post_call(Server.invitations.mine()).contains("@")
    accept_first(second)
    set_tempo(Session { ..session, composer: second }, 100)

    lines = history_of(open_scene(dan, session))
    expect lines[0].contains("100 BPM") and lines[0].contains("eve2@example.com")
    expect lines[1].contains("90 BPM") and lines[1].contains("cora@example.com")
    card = copy dan.open_tab("/films/{film_id}").texts(css(".crew li"))[2]
    expect card.contains("Cora") and card.contains("eve2@example.com")
  })
}

// People choose their own names, so one can be anything that would pass for someone else.
table Alias | text: Str {
  composer  | "Cora"
  director  | "Dan"
  address   | "Cora cora@example.com"
}

// How a composer gives way to the next.
data Handover { next: Alias, is_by_choice: Bool, has_restart: Bool }
type Handovers = List<Handover> where it.size <= 3

test "whatever people call themselves, each line, card and request has their own address" (
  handovers: Handovers,
) {
  set_time_limit(5m)
  play(() => {
    var session = empty_scene(), newest_first: List<Text> = ["cora@example.com"]
    (eve, dan, film_id) = (copy session.editor, copy session.director, copy session.at.film_id)
    set_tempo(session, 90)
    for i, handover in handovers {
      if handover.is_by_choice {
        session.composer.send(Server.leaving.leave(film_id))
      } else {
        take_off(eve, dan, film_id, :composer)
      }

      if handover.has_restart {
        kill()
        start([])
      }

      invite(dan, film_id, :composer, "next{i}")
      session.composer = joined_at("Next{i}", handover.next.text)
      accept_first(session.composer)
      set_tempo(session, Hundredths.units(10_000 + i))
      newest_first.insert(0, "next{i}@example.com")
    }

    ask_about(session.composer, film_id, :director)
    tab = open_scene(eve, session)
    expect history_of(tab).size == newest_first.size
    expect tab.texts(css(".history .address")) == newest_first
    tab.visit("/films/{film_id}")
    composer = copy newest_first[0]
    expect tab.texts(css(".crew .address")) == ["eve@example.com", "dan@example.com", composer]
    expect tab.texts(css(".request .address")) == [composer, "dan@example.com"]
  })
}

test "a long address fits a phone, on a card, in a request and in the history" {
  play(() => {
    session = empty_scene()
    (dan, film_id, mailbox) = (copy session.director, copy session.at.film_id, "w".repeat(64))
    session.composer.send(Server.leaving.leave(film_id))
    invite(dan, film_id, :composer, mailbox)
    composer = joined_at(mailbox, "Cora")
    accept_first(composer)
    set_tempo(Session { ..session, composer }, 100)
    ask_about(session.editor, film_id, :composer)

    tab = open_scene(dan, session)
    tab.resize(360, 740)
    expect history_of(tab)[0].contains(mailbox)
    expect not tab.overflows_horizontally(css("html"))
    tab.visit("/films/{film_id}")
    expect tab.count(css(".address", text: "{mailbox}@example.com")) == 2
    expect not tab.overflows_horizontally(css("html"))
  })
}
