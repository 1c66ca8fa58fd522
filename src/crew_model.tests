// Compares the server with a plain model of who is on a film, which counts votes where the server
// keeps requests.
import tasks
import server/scenarios { kill, start, TestClient }
import ../share/parts { Part }
import ./films
import ./invitations { accept_first, invite, team }
import ./leaving { holder_id }
import ./main { play }
import ./requests { RequestId, seen_request }

with scenarios

const names: [Str] = ["Eve", "Dan", "Cora"]

// Each person goes by their part.
type Action =
  | ask(by: Part, about: Part)
  | agree(by: Part, about: Part)
  | decline(by: Part, about: Part)
  | withdraw(by: Part, about: Part)
  | leave(by: Part)
  | invite_back
  | crash

type Actions = List<Action> where it.size <= 14

// `votes` has who wants whom off.
data Model { crew: List<Part> = [:editor, :director, :composer], votes: List<(Part, Part)> = [] }

fn Model.without(self, person: Part) -> Model { Model { crew: @crew.filter(it => it != person) } }

fn Model.with_vote(self, by: Part, about: Part) -> Model {
  votes = @votes.filter(vote => vote != (by, about)) + [(by, about)]
  is_agreed = Part.all.all(other => other == about or votes.has((other, about)))
  if is_agreed { @without(about) } else { Model { ..self, votes } }
}

fn Model.without_votes(self, about: Part) -> Model {
  Model { ..self, votes: @votes.filter(vote => vote.1 != about) }
}

fn Model.waits_for(self, by: Part, about: Part) -> Bool {
  by != about and @votes.any(vote => vote.1 == about and vote.0 != by)
}

// Returns none if the action is refused.
fn Model.after(self, action: Action) -> Model? {
  match action {
    :ask(by, about) if @crew.size == 3 and by != about => @with_vote(by, about)
    :agree(by, about) if @waits_for(by, about) => @with_vote(by, about)
    :decline(by, about) if @waits_for(by, about) => @without_votes(about)
    :withdraw(by, about) if @votes.has((by, about)) => @without_votes(about)
    :leave(by) if @crew.has(by) and @crew.size > 1 => @without(by)
    :invite_back => Model { ..self, crew: Part.all.map(part => part) }
    :crash => copy self
    else => none
  }
}

// `latest` has the last request that was seen about each person, whether or not it has ended.
data Stage { film_id: Text, people: List<TestClient>, latest: List<RequestId> }

fn new_stage() -> Stage {
  crew = team()
  latest = Part.all.map(part => RequestId {
    film_id: crew.film_id,
    person_id: holder_id(crew.editor, crew.film_id, part),
    id: "none",
  })

  Stage { film_id: crew.film_id, people: [crew.editor, crew.director, crew.composer], latest }
}

// Returns whether it was accepted.
fn Stage.perform(self, action: Action, model: Model) -> Bool {
  (by, call) = match action {
    :ask(by, about) => (by, Server.requests.ask(@film_id, @latest[Int(about)].person_id))
    :agree(by, about) => (by, Server.requests.agree(@latest[Int(about)]))
    :decline(by, about) => (by, Server.requests.decline(@latest[Int(about)]))
    :withdraw(by, about) => (by, Server.requests.withdraw(@latest[Int(about)]))
    :leave(by) => (by, Server.leaving.leave(@film_id))
    :invite_back => {
      for part in Part.all {
        if model.crew.has(part) { continue }
        invite(@people[Int(model.crew[0])], @film_id, part, names[Int(part)])
        accept_first(@people[Int(part)])
      }

      return true
    }
    :crash => {
      kill()
      start([])
      return true
    }
  }

  status = @people[Int(by)].post_call(call).status()
  expect status is 200 | 400 | 403 | 404
  status == 200
}

// What each of the three sees of each part, which is nothing if they're off the film.
fn Stage.screens(self) -> List<List<Text>> {
  @people.map(person => person.send(Server.films.mine()).flat_map(film => {
    film.crew.map(entry => {
      :held(holder) = entry.filling else return Text("open")
      Text("{holder.person.name}, {holder.request?.asker.name else "nobody"} asks")
    })
  }))
}

fn Model.screens(self) -> List<List<Text>> {
  cards = Part.all.map(part => {
    if not @crew.has(part) { return Text("open") }
    asker = @votes.first_where(vote => vote.1 == part).map(vote => names[Int(vote.0)])
    Text("{names[Int(part)]}, {asker else "nobody"} asks")
  })

  Part.all.map(viewer => if @crew.has(viewer) { copy cards } else { [] })
}

fn Stage.follow(edit self, action: Action, model: Model) -> Model {
  accepted = model.after(action)
  expect @perform(action, model) == (accepted is not none)
  next = accepted else copy model
  expect @screens() == next.screens()
  for (by, about) in next.votes {
    @latest[Int(about)] = seen_request(@people[Int(by)], @film_id, about)
  }

  next
}

test "a film's crew and its requests agree with a plain model" (actions: Actions) {
  play(() => {
    var stage = new_stage(), model = Model {}
    for action in actions { model = stage.follow(action, model) }
  })
}

test "two calls at once about a waiting request end as if one had come first" {
  set_time_limit(3m)
  (first, second) = each(
    (Action.agree(:director, :composer), Action.withdraw(:editor, :composer)),
    (Action.agree(:director, :composer), Action.leave(:editor)),
    (Action.agree(:director, :composer), Action.ask(:director, :editor)),
    (Action.ask(:director, :composer), Action.ask(:director, :editor)),
    (Action.ask(:director, :composer), Action.withdraw(:editor, :composer)),
  )

  play(() => {
    var stage = new_stage()
    model = stage.follow(:ask(:composer, :editor), stage.follow(:ask(:editor, :composer), Model {}))
    simulate(only: [], () => {
      _ = tasks.map([first, second], action => stage.perform(action, model))
    })

    endings = [(first, second), (second, first)].map(((earlier, later)) => {
      between = model.after(earlier) else copy model
      (between.after(later) else copy between).screens()
    })

    expect endings.has(stage.screens())
  })
}
