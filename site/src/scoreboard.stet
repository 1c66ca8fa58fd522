// A scene's figures at a glance.
import ../../share/frames { frames_text }
import ../../share/plan { Plan }
import ../../share/ranking
import ./readings { tempos_text }

pub view Scoreboard(plan: Plan) {
  live targets = plan.targets()
  live must_hits = @targets.count(target => target.is_must_hit)

  <dl class="scoreboard">
    if plan.cue is some(cue) {
      score = ranking.score(plan.rate, cue, @targets)
      <div><dt>"Hits"</dt><dd>"{score.hits} of {@targets.size}"</dd></div>
      if @must_hits > 0 {
        <div><dt>"Must-hits"</dt><dd>"{score.must_hits} of {@must_hits}"</dd></div>
      }
      <div>
        <dt>
          if cue.changes.is_empty() { "Tempo" } else { "Tempos" }
        </dt>
        <dd>{tempos_text(cue)}</dd>
      </div>
      <div><dt>"Tolerance"</dt><dd>"±{frames_text(cue.tolerance)}"</dd></div>
    }
    <div><dt>"Length"</dt><dd>{plan.rate.timecode(plan.length())}</dd></div>
  </dl>
}
