// A change that someone is trying out. The whole screen shows it, but only on their own device.
import ../../share/beats { Cue }
import ../../share/plan { lost_hits, Mark, names_of, Plan }
import ../../share/shots { Shot }

pub type Trial = shot(Shot) | music(Cue)

// The editor can try a tempo on top of a trim, and the composer a catch on top of what's typed.
pub var current: List<Trial> = []

pub fn applied(trials: [Trial], plan: Plan) -> Plan {
  var tried = copy plan
  for trial in trials {
    match trial {
      :shot(shot) => tried = tried.with_shot(shot)
      :music(cue) => tried.cue = cue
    }
  }

  tried
}

// Tries a change for as long as it's drawn.
pub view Trying(trial: Trial) {
  task show {
    restart on trial

    @current.push(trial)
    shown = copy trial

    // A catch that's kept is tried by its dialog and by the form at once, so only one of them goes.
    on_exit(() => if @current.find(shown) is some(i) { _ = @current.remove(i) })
    await sleep(forever)
  }
}

// What a change would do to the hits. `keeps_every_hit` is false if there are none to keep.
pub data Impact { lost: List<Mark>, keeps_every_hit: Bool, gained: List<Mark>, cut_out: List<Mark> }

pub fn impact_of(before: Plan, after: Plan) -> Impact {
  lost = lost_hits(before, after)
  keeps_every_hit = lost.is_empty() and before.marks.any(mark => before.is_hit(mark))
  cut_out =
    before.marks.filter(mark => before.frame_of(mark) is not none and after.frame_of(mark) is none)
  Impact { lost, keeps_every_hit, gained: lost_hits(after, before), cut_out }
}

pub view ImpactList(impact: Impact) {
  Impact { lost, keeps_every_hit, gained, cut_out } = impact

  <ul class="impact" aria-live="polite">
    if not lost.is_empty() {
      <li class="verdict-lost">
        <strong>"Loses {lost.size.with_noun("hit", "hits")}: "</strong>{names_of(lost)}
      </li>
    } else if keeps_every_hit {
      <li class="verdict-hit"><strong>"Keeps every hit"</strong></li>
    }
    if not gained.is_empty() {
      <li class="verdict-hit">
        <strong>"Gains {gained.size.with_noun("hit", "hits")}: "</strong>{names_of(gained)}
      </li>
    }
    if not cut_out.is_empty() {
      <li class="verdict-trimmed"><strong>"Trims away: "</strong>{names_of(cut_out)}</li>
    }
  </ul>
}
