// What each change did to a scene's hits. This is worked out when the change is saved, so it's true
// of the plan as it was then, whatever the person's screen showed.
import server/backend { Tx, User }
import server/private_rows { Private }
import ../share/parts { Part }
import ../share/plan { lost_hits, Mark, Plan }
import ./access
import ./access { Person }
import ./account
import ./scenes { SceneId }
import ./state { Entry, Loss, State }

// Every mutation of a part calls this just before it saves `after`. `summary` is from wording.stet.
pub fn record(edit db: State, edit tx: Tx, at: SceneId, after: Plan, summary: Str) {
  crew = access.writer(db, tx, at.film_id)
  before = access.plan(db, crew, at.scene_id)
  if before == after { return }

  entry = Entry {
    time: tx.now,
    user_id: crew.user_id,
    part: crew.part,
    summary,
    lost: labels_in(after, lost_hits(before, after)),
    gained: labels_in(after, lost_hits(after, before)),
  }

  db.history.insert((at.film_id, at.scene_id, tx.new_id()), Private(at.film_id, entry))

  var scene = access.scene(db, crew, at.scene_id)
  cause = "{account.name_of(db, crew.user_id)} {summary}"
  scene.losses = flagged(scene.losses, before, after, crew.part, cause)
  db.scenes.put(at.key(), Private(at.film_id, scene))
}

// The change may also have renamed a moment, and its summary has the new name.
fn labels_in(plan: Plan, marks: [Mark]) -> List<Text> {
  marks.map(mark => (plan.mark(mark.id) else mark).spotting.label)
}

// The hits that are flagged as lost to the cut, once this change by this part has been made.
fn flagged(earlier: [Loss], before: Plan, after: Plan, part: Part, cause: Str) -> List<Loss> {
  // Each hit that the editor loses is flagged, and nothing else is newly flagged.
  claim if part == :editor {
    every mark in lost_hits(before, after) { result.has(Loss { mark_id: mark.id, cause }) }
  }

  claim every loss in result {
    earlier.has(loss)
      or (part == :editor and lost_hits(before, after).any(mark => mark.id == loss.mark_id))
  }

  // A hit is never flagged, and nor is a moment that has been deleted.
  claim every loss in result {
    after.marks.any(mark => mark.id == loss.mark_id and not after.is_hit(mark))
  }

  // The editor can only clear a flag by winning the hit back.
  claim if after.marks == before.marks and after.cue == before.cue {
    every loss in earlier {
      if after.mark(loss.mark_id) is some(mark) and not after.is_hit(mark) { result.has(loss) }
    }
  }

  // So it is with a save that touches a tempo change or the end, whatever else is in it.
  claim if after.marks == before.marks
      and (before.cue, after.cue) is (some(was), some(now))
      and (was.changes != now.changes or was.last_beat != now.last_beat) {
    every loss in earlier {
      if after.mark(loss.mark_id) is some(mark) and not after.is_hit(mark) { result.has(loss) }
    }
  }

  // And with one that alters the first tempo of music that has a change or an end.
  claim if after.marks == before.marks
      and (before.cue, after.cue) is (some(was), some(now))
      and was.tempo != now.tempo
      and (was.changes.size > 0 or was.last_beat is not none) {
    every loss in earlier {
      if after.mark(loss.mark_id) is some(mark) and not after.is_hit(mark) { result.has(loss) }
    }
  }

  standing = earlier.filter(loss => still_stands(loss, before, after))
  if part != :editor { return standing }
  standing + lost_hits(before, after).map(mark => Loss { mark_id: mark.id, cause })
}

// A loss stands until the moment is a hit again, or someone answers it by moving the moment or
// retiming the music.
fn still_stands(loss: Loss, before: Plan, after: Plan) -> Bool {
  (some(was), some(now)) = (before.mark(loss.mark_id), after.mark(loss.mark_id)) else return false
  now.spotting.is_same_place(was.spotting)
    and not is_retimed(before, after)
    and not after.is_hit(now)
}

// A composer who touches a change or the end is working through the flags, so that doesn't count.
fn is_retimed(before: Plan, after: Plan) -> Bool {
  (some(was), some(now)) = (before.cue, after.cue) else return before.cue != after.cue
  was.timing() != now.timing() and not now.touches_change_or_end(was)
}

pub data Change {
  key id: Text,
  time: Moment,
  writer: Person,
  part: Part,
  summary: Text,
  lost: List<Text>,
  gained: List<Text>,
}

// `older` is the cursor for the next page, if there is one.
pub data Changes { newest_first: List<Change>, older: Text? }

const page_size = 20

export query page(user: User, db: State, at: SceneId, cursor: Text) -> Changes {
  claim if succeeds {
    every line in result.newest_first {
      db.saved_entry((at.film_id, at.scene_id, line.id)) is some(entry)
        and line.writer.is_account(db, at.film_id, entry.user_id)
    }
  }

  crew = access.viewer(db, user, at.film_id)
  _ = access.scene(db, crew, at.scene_id)
  found = db.history.all().under(at.key()).reversed().page(cursor, page_size, (key, stored) => {
    some((copy key.2, try access.entry(crew, stored)))
  })

  newest_first = found.items.map(((id, entry)) => {
    Entry { time, user_id, part, summary, lost, gained } = entry
    Change { id, time, writer: access.person(db, crew, user_id), part, summary, lost, gained }
  })

  Changes { newest_first, older: found.next }
}
