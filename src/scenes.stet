// A film's scenes. Anyone on the film can add one, rename it or put it aside, since none of that
// changes anyone's work.
import calls { Edit }
import server/backend { Tx, User }
import server/private_rows { Private }
import ../share/plan { Plan }
import ../share/words { Title }
import ./access
import ./access { Crew }
import ./state { Scene, State }

pub data SceneId { film_id: Text, scene_id: Text }

pub fn SceneId.key(self) -> (Text, Text) { (@film_id, @scene_id) }

pub data LostHit { key mark_id: Text, cause: Text }

pub data ShownScene {
  key id: Text,
  title: Title,
  is_aside: Bool,
  plan: Plan,
  losses: List<LostHit>,
}

// Whether it has what's saved of that film's scene, and nothing from anywhere else.
spec fn ShownScene.is_as_saved(self, db: State, film_id: Str) -> Bool {
  key = (Text(film_id), @id)
  scene = db.saved_scene(key) else return false
  (@title, @is_aside) == (scene.title, scene.is_aside)
    and @losses == scene.losses.map(loss => LostHit { mark_id: loss.mark_id, cause: loss.cause })
    and @plan.rate == db.films.row(film_id)?.rate
    and @plan.shots == db.saved_shots(key)
    and @plan.marks == db.saved_marks(key)
    and @plan.cue == db.saved_cue(key)
}

fn shown(db: State, crew: Crew, id: Str) -> ShownScene {
  Scene { title, is_aside, losses } = access.scene(db, crew, id)
  ShownScene {
    id,
    title,
    is_aside,
    plan: access.plan(db, crew, id),
    losses: losses.map(loss => LostHit { mark_id: loss.mark_id, cause: loss.cause }),
  }
}

export query list(user: User, db: State, film_id: Text) -> List<ShownScene> {
  claim if succeeds {
    every scene in result { scene.is_as_saved(db, film_id) }
  }

  claim if succeeds {
    result.map(scene => scene.id) == db.scenes.all().under(film_id).keys().map(key => key.1)
  }

  crew = access.viewer(db, user, film_id)
  db.scenes.all().under(crew.film_id).keys().map(key => shown(db, crew, key.1))
}

export query one(user: User, db: State, at: SceneId) -> ShownScene {
  claim succeeds
    == (db.part_of(at.film_id, user.id) is not none and db.saved_scene(at.key()) is not none)
  claim if succeeds {
    result.id == at.scene_id and result.is_as_saved(db, at.film_id)
  }

  shown(db, access.viewer(db, user, at.film_id), at.scene_id)
}

export mutation add(edit db: State, edit tx: Tx, film_id: Text, title: Title) -> Text {
  crew = access.writer(db, tx, film_id)
  id = tx.new_id()
  db.scenes.insert((crew.film_id, id), Private(crew.film_id, Scene { title }))
  id
}

export mutation rename(edit db: State, edit tx: Tx, at: SceneId, title: Edit<Title>) -> Title {
  var scene = access.scene(db, access.writer(db, tx, at.film_id), at.scene_id)
  scene.title = title.over(scene.title)
  db.scenes.put(at.key(), Private(at.film_id, scene))
  scene.title
}

export mutation set_aside(edit db: State, edit tx: Tx, at: SceneId, is_aside: Bool) {
  scene = access.scene(db, access.writer(db, tx, at.film_id), at.scene_id)
  db.scenes.put(at.key(), Private(at.film_id, Scene { ..scene, is_aside }))
}
