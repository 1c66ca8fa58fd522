// Compares the server with a plain model of one scene, which splices its reel a frame at a time
// and counts out each beat. It renumbers a shot's moments when frames are added to its start, and
// calls nothing in share/.
import calls { Edit }
import tasks
import server/scenarios { kill, start }
import ../share/beats { Cue, Hundredths, TempoChange }
import ../share/plan { Spotting }
import ../share/shots { Trim }
import ./cut
import ./history
import ./main { play }
import ./samples { scored_scene }
import ./scenes
import ./sessions { mark_named, move_mark, save_mark, Session, set_music, shot_named }

with scenarios

table Take | title: Str {
  hall     | "Hall"
  door     | "Door"
  stairs   | "Stairs"
}

table Key | label: Str {
  turns   | "Key turns"
  looks   | "She looks"
  slams   | "Door slams"
  bursts  | "Bulb bursts"
}

table Pace | tempo: Int | frames_per_beat: Int {
  slow     | 90         | 16
  medium   | 96         | 15
  fast     | 120        | 12
}

type Few = Int where 0 <= it <= 29
type Early = Int where 1 <= it <= 16
type Slack = Int where 0 <= it <= 3

type Action =
  | trim(shot: Take, head: Few, tail: Few)
  | add_to_start(shot: Take, count: Few, keeps_length: Bool)
  | move_last(Take)
  | set_dropped(shot: Take, is_dropped: Bool)
  | move_moment(moment: Key, shot: Take, frame: Few)
  | retime(pace: Pace, first_beat: Few, tolerance: Slack)
  | set_change(beat: Early, pace: Pace?)
  | set_end(Early?)
  | crash

// The editor has been warned of losing any moment but `unshown`.
data Step { action: Action, unshown: Key? }

type Steps = List<Step> where it.size <= 14

// It begins as `scored_scene` does.
data Model {
  order: List<Take> = [:hall, :door, :stairs],
  lengths: List<Int> = [100, 60, 80],
  added: List<Int> = [0, 0, 0],  // so that any addition counts as a change
  trims: List<(Int, Int)> = [(0, 0), (0, 0), (0, 0)],
  dropped: List<Take> = [],
  places: List<(Take, Int)> = [(:hall, 24), (:hall, 95), (:door, 21), (:stairs, 26)],
  music: (Pace, Int, Int) = (:fast, 0, 2),
  changes: List<Pace?> = List.filled(30, none),  // by beat
  last_beat: Int? = none,
  flagged: List<Key> = [],
}

fn Model.reel(self) -> List<(Take, Int)> {
  var reel = List<(Take, Int)>()
  for shot in @order {
    if @dropped.has(shot) { continue }
    (head, tail) = @trims[Int(shot)]
    for frame in head..@lengths[Int(shot)] - tail { reel.push((shot, frame)) }
  }

  reel
}

fn Model.frame_of(self, moment: Key) -> Int? {
  @reel().find(@places[Int(moment)]).map(at => Int(at))
}

fn Model.is_hit(self, moment: Key) -> Bool {
  frame = @frame_of(moment) else return false
  (first_pace, first_beat, tolerance) = @music
  var pace = first_pace, beat_frame = first_beat
  for beat in 0..=(@last_beat else 29) {
    if (beat_frame - frame).abs() <= tolerance { return true }
    pace = @changes[beat] else pace
    beat_frame += pace.frames_per_beat
  }

  false
}

fn Model.cue(self) -> Cue {
  (pace, first_beat, tolerance) = @music
  var cue = Cue { tempo: Hundredths.units(pace.tempo * 100), start: first_beat, tolerance }
  for beat, change in @changes {
    if change is some(next) {
      cue.changes.push(TempoChange { beat, tempo: Hundredths.units(next.tempo * 100) })
    }
  }

  if @last_beat is some(beat) { cue.last_beat = beat }
  cue
}

fn lost_between(before: Model, after: Model) -> List<Key> {
  Key.all.filter(moment => before.is_hit(moment) and not after.is_hit(moment))
}

fn Model.after(self, action: Action) -> Model {
  var next = copy self
  match action {
    :trim(shot, head, tail) => next.trims[Int(shot)] = (head, tail)
    :add_to_start(shot, count, keeps_length) => {
      if not keeps_length { next.lengths[Int(shot)] += count }
      next.added[Int(shot)] += count
      for edit place in next.places {
        if place.0 == shot { place.1 += count }
      }
    }
    :move_last(shot) => next.order = @order.filter(other => other != shot) + [shot]
    :set_dropped(shot, is_dropped) => next.dropped =
      Take.all.filter(other => if other == shot { is_dropped } else { @dropped.has(other) })
    :move_moment(moment, shot, frame) => if @reel().has((shot, frame)) {
      next.places[Int(moment)] = (shot, frame)
    }
    :retime(pace, first_beat, tolerance) => next.music = (pace, first_beat, tolerance)
    :set_change(beat, pace) => if beat < (@last_beat else 30) { next.changes[beat] = pace }
    :set_end(beat) => if @changes[(beat else 30)..].all(change => change is none) {
      next.last_beat = beat
    }
    :crash => {}
  }

  newly_lost = if action is :trim(_, _, _)
      | :add_to_start(_, _, _)
      | :move_last(_)
      | :set_dropped(_, _) {
    lost_between(self, next)
  } else {
    []
  }

  has_change_or_end = @changes.any(change => change is not none) or @last_beat is not none
  is_answered = next.music != @music and not (has_change_or_end and next.music.0 != @music.0)
  standing = @flagged.filter(moment => {
    is_moved = action is :move_moment(_, _, _) and next.places[Int(moment)] != @places[Int(moment)]
    not is_answered and not is_moved and not next.is_hit(moment)
  })

  Model { ..next, flagged: standing + newly_lost }
}

fn Model.refuses(self, step: Step) -> Bool {
  step.action is :trim(_, _, _) | :add_to_start(_, _, _) | :set_dropped(_, true)
    and lost_between(self, @after(step.action)).any(moment => moment == step.unshown)
}

// `next` is what the model makes of the action, which is the music that the composer saves.
fn perform(session: Session, action: Action, next: Model, unshown: Key? = none) {
  at = copy session.at
  warned_of =
    session.plan().marks.filter(mark => mark.spotting.label != unshown?.label).map(mark => mark.id)
  match action {
    :trim(shot, head, tail) => {
      seen = shot_named(session, shot.title)
      change = Edit.of(seen.trim(), Trim { ..seen.trim(), head, tail })
      _ = session.editor.send(Server.cut.trim(at, seen.id, change, warned_of))
    }
    :add_to_start(shot, count, _) => {
      seen = shot_named(session, shot.title)
      length = next.lengths[Int(shot)] - count
      change = Edit.of(seen.trim(), Trim { ..seen.trim(), length, add_to_start: count })
      _ = session.editor.send(Server.cut.trim(at, seen.id, change, warned_of))
    }
    :move_last(shot) =>
      session.editor.send(Server.cut.move(at, shot_named(session, shot.title).id, none))
    :set_dropped(shot, is_dropped) => session.editor.send(
      Server.cut.set_dropped(at, shot_named(session, shot.title).id, is_dropped, warned_of)
    )
    :move_moment(moment, shot, frame) => {
      // This is refused if the frame isn't in the cut, and the model then stays as it was.
      move_mark(session, moment.label, shot.title, frame) catch calls.CallError(_) {}
    }
    :retime(_, _, _) | :set_change(_, _) | :set_end(_) => set_music(session, next.cue())
    :crash => {
      kill()
      start([])
    }
  }
}

fn labels(moments: [Key]) -> List<Text> { moments.map(moment => Text(moment.label)) }

fn expect_scene(session: Session, model: Model) {
  scene = session.composer.send(Server.scenes.one(session.at))
  expect scene.plan.marks.map(mark => scene.plan.frame_of(mark))
    == Key.all.map(moment => model.frame_of(moment))
  expect scene.plan.marks.map(mark => {
    scene.plan.shot(mark.spotting.shot_id)?.number_of(mark.spotting.original_frame)
  }) == model.places.map(place => some(place.1))

  expect scene.plan.marks.map(mark => scene.plan.is_hit(mark))
    == Key.all.map(moment => model.is_hit(moment))
  expect scene.losses.map(loss => scene.plan.mark(loss.mark_id)?.spotting.label else "?")
    == labels(model.flagged)
}

fn expect_line(line: history.Line, before: Model, after: Model) {
  expect line.lost == labels(lost_between(before, after))
  expect line.gained == labels(lost_between(after, before))
}

fn lines(session: Session) -> List<history.Line> {
  session.editor.send(Server.history.page(session.at, "")).newest_first
}

test "a scene's places, hits, flags and history agree with a plain model" (steps: Steps) {
  play(() => {
    session = scored_scene()
    var model = Model {}
    for step in steps {
      (last_id, asked) = (copy lines(session)[0].id, model.after(step.action))
      next = if model.refuses(step) { model } else { asked }
      if model.refuses(step) {
        expect perform(session, step.action, asked, step.unshown) fails calls.CallError(e)
          and e.message.contains("it would now lose {step.unshown?.label else "?"}.")
      } else {
        perform(session, step.action, asked, step.unshown)
      }

      expect_scene(session, next)
      if next == model {
        expect lines(session)[0].id == last_id
      } else {
        expect lines(session)[1].id == last_id
        expect_line(lines(session)[0], model, next)
      }

      model = next
    }
  })
}

// The director's screen hasn't heard of the addition, whichever is saved first.
test "a moment that's moved as frames are added to its shot lands on the picture that was chosen" {
  play(() => {
    session = scored_scene()
    slam = mark_named(session, "Door slams")
    adding = Action.add_to_start(:door, 6, false)
    simulate(only: [], () => {
      _ = tasks.map_index(2, i => if i == 0 {
        perform(session, adding, Model {}.after(adding))
      } else {
        save_mark(session, slam, Spotting { ..slam.spotting, original_frame: 26 })
      })
    })

    expect_scene(session, Model {}.after(:move_moment(:slams, :door, 26)).after(adding))
  })
}

// Whether the slam is a hit depends on all three of these.
test "when all three save at once, each line of history is true of the plan that it found" {
  play(() => {
    session = scored_scene()
    by_part: [Action] = [:trim(:hall, 0, 6), :move_moment(:slams, :door, 26), :retime(:fast, 6, 1)]
    simulate(only: [], () => {
      _ = tasks.map(by_part, action => perform(session, action, Model {}.after(action)))
    })

    var model = Model {}
    for line in lines(session)[..3].reversed() {
      next = model.after(by_part[Int(line.part)])
      expect_line(line, model, next)
      model = next
    }

    expect_scene(session, model)
  })
}
