// A scene's three parts put together, which is where a moment becomes a hit or a miss.
import json { Json }
import server/store
import ./beats
import ./beats { Cue, Landing }
import ./frames { FrameRate }
import ./grid { Grid }
import ./shots
import ./shots { Shot }
import ./words { Title }

pub const max_marks = 200

// `original_frame` is explained with Shot, and isn't the number that people see.
pub data Spotting { label: Title, shot_id: Text, original_frame: Int, is_must_hit: Bool = false }

pub fn Spotting.is_same_place(self, other: Spotting) -> Bool {
  @shot_id == other.shot_id and @original_frame == other.original_frame
}

// One of the director's moments. Moment is already the name of a point in time.
pub data Mark { key id: Text, spotting: Spotting }

pub fn names_of(marks: [Mark]) -> Text { marks.map(mark => mark.spotting.label).join(", ") }

// The whole crew may see all of a moment.
pub Mark is Json
pub Spotting is Json

pub Spotting is store.Row { original_frame as "frame" }

// `cue` is none until the composer has set the music.
pub data Plan { rate: FrameRate, shots: List<Shot> = [], marks: List<Mark> = [], cue: Cue? = none }

pub fn Plan.length(self) -> Int { shots.total_length(@shots) }

pub fn Plan.shot(self, id: Str) -> Shot? { @shots[try shots.index_of(@shots, id)] }

pub fn Plan.mark(self, id: Str) -> Mark? { @marks.first_where(mark => mark.id == id) }

pub fn Plan.has_marks_in(self, shot_id: Str) -> Bool {
  @marks.any(mark => mark.spotting.shot_id == shot_id)
}

pub fn Plan.with_shot(self, changed: Shot) -> Plan {
  claim result == Plan { ..self, shots: result.shots } and result.shots.size == @shots.size
  claim every i, shot in @shots {
    result.shots[i] == if shot.id == changed.id { changed } else { shot }
  }

  Plan {
    ..copy self,
    shots: @shots.map(shot => if shot.id == changed.id { changed } else { shot }),
  }
}

// Returns the moment's frame in the scene, or none if it has been trimmed away.
pub fn Plan.frame_of(self, mark: Mark) -> Int? {
  claim match shots.index_of(@shots, mark.spotting.shot_id) {
    some(own) if @shots[own].shows(mark.spotting.original_frame) => result
      == shots.total_length(@shots[..own])
        + mark.spotting.original_frame
        - @shots[own].first_shown()
    else => result is none
  }

  // What's on screen at that frame of the scene is the very picture that was marked.
  claim if result is some(at) {
    shots.picture_at(@shots, at) is some(picture)
      and picture.shot_id == mark.spotting.shot_id
      and picture.original_frame == mark.spotting.original_frame
  }

  shots.position(@shots, mark.spotting.shot_id, mark.spotting.original_frame)
}

pub fn Plan.landing_of(self, mark: Mark) -> Landing? {
  claim if @cue is some(music) and @frame_of(mark) is some(frame) {
    result == beats.landing(@rate, music, frame)
  } else {
    result is none
  }

  beats.landing(@rate, try @cue, try @frame_of(mark))
}

pub fn Plan.is_hit(self, mark: Mark) -> Bool {
  claim result == (@landing_of(mark) is some(landing) and landing.is_hit)

  // A moment that the audience won't see is never a hit.
  claim if result {
    @shots.any(
      shot => shot.id == mark.spotting.shot_id and shot.shows(mark.spotting.original_frame)
    )
  }

  @landing_of(mark)?.is_hit else false
}

// The moments that are hits in `before`, and are still there in `after` but aren't hits. Swap the
// two for those gained. Each plan scores a moment where it has it, since the director may have
// moved it.
pub fn lost_hits(before: Plan, after: Plan) -> List<Mark> {
  claim every was in result {
    before.marks.has(was)
      and before.is_hit(was)
      and any now in after.marks { now.id == was.id and not after.is_hit(now) }
  }

  claim every was in before.marks {
    every now in after.marks {
      if now.id == was.id and before.is_hit(was) and not after.is_hit(now) { result.has(was) }
    }
  }

  (old_grid, new_grid) = (before.grid(), after.grid())
  before.marks.filter(was => {
    before.is_hit_on(old_grid, was)
      and after.marks.any(now => now.id == was.id and not after.is_hit_on(new_grid, now))
  })
}

// Scoring many moments on one of these is quicker than asking about each.
pub fn Plan.grid(self) -> Grid? { Grid(@rate, try @cue) }

pub fn Plan.landing_on(self, grid: Grid?, mark: Mark) -> Landing? {
  claim if grid == @grid() { result == @landing_of(mark) }

  (try grid).landing(try @frame_of(mark))
}

fn Plan.is_hit_on(self, grid: Grid?, mark: Mark) -> Bool {
  @landing_on(grid, mark)?.is_hit else false
}

// All that scoring needs to know of a moment.
pub data Target { frame: Int, is_must_hit: Bool }

fn Plan.target(self, mark: Mark) -> Target? {
  Target { frame: try @frame_of(mark), is_must_hit: mark.spotting.is_must_hit }
}

// The moments that are scored.
pub fn Plan.targets(self) -> List<Target> {
  spec in_cut = @marks.filter(mark => @frame_of(mark) is not none)
  claim result == in_cut.map(mark => {
    Target { frame: @frame_of(mark) else 0, is_must_hit: mark.spotting.is_must_hit }
  })

  @marks.filter_map(mark => @target(mark))
}
