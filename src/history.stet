// A scene's history, which has a line for each change, with the hits that it lost and gained. Those
// and the flags are worked out when the change is saved, so they're true of the plan as it was
// then, whatever the person's screen showed.
import server/backend { Tx, User }
import server/private_rows { Private }
import ../share/parts { Part }
import ../share/plan { lost_hits, Mark, Plan }
import ./access
import ./access { Person }
import ./account
import ./flags
import ./scenes { SceneId }
import ./state { Entry, State }

// Every mutation of a part calls this just before it saves `after`. `summary` is from wording.stet.
pub fn record(edit db: State, edit tx: Tx, at: SceneId, after: Plan, summary: Str) {
  crew = access.writer(db, tx, at.film_id)
  before = access.plan(db, crew, at.scene_id)
  if before == after { return }

  entry = Entry {
    time: tx.now,
    user_id: crew.user_id,
    part: crew.part,
    summary,
    lost: labels_in(after, lost_hits(before, after)),
    gained: labels_in(after, lost_hits(after, before)),
  }

  db.history.insert((at.film_id, at.scene_id, tx.new_id()), Private(at.film_id, entry))

  var scene = access.scene(db, crew, at.scene_id)
  cause = "{account.name_of(db, crew.user_id)} {summary}"
  scene.losses = flags.flagged(scene.losses, before, after, crew.part, cause)
  db.scenes.put(at.key(), Private(at.film_id, scene))
}

// The change may also have renamed a moment, and its summary has the new name.
fn labels_in(plan: Plan, marks: [Mark]) -> List<Text> {
  marks.map(mark => (plan.mark(mark.id) else mark).spotting.label)
}

// A line as the page gets it. It's saved as an Entry.
pub data Line {
  key id: Text,
  time: Moment,
  writer: Person,
  part: Part,
  summary: Text,
  lost: List<Text>,
  gained: List<Text>,
}

// `older` is the cursor for the next page, if there is one.
pub data Lines { newest_first: List<Line>, older: Text? }

const page_size = 20

export query page(user: User, db: State, at: SceneId, cursor: Text) -> Lines {
  claim if succeeds {
    every line in result.newest_first {
      db.saved_entry((at.film_id, at.scene_id, line.id)) is some(entry)
        and line.writer.is_account(db, at.film_id, entry.user_id)
    }
  }

  crew = access.viewer(db, user, at.film_id)
  _ = access.scene(db, crew, at.scene_id)
  found = db.history.all().under(at.key()).reversed().page(cursor, page_size, (key, stored) => {
    some((copy key.2, try access.entry(crew, stored)))
  })

  newest_first = found.items.map(((id, entry)) => {
    Entry { time, user_id, part, summary, lost, gained } = entry
    Line { id, time, writer: access.person(db, crew, user_id), part, summary, lost, gained }
  })

  Lines { newest_first, older: found.next }
}
