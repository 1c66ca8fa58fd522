// The hits that changes to the cut have lost, under the change that lost each.
import ../../share/plan { Plan }
import ../../src/scenes { LostHit }

pub view Losses(plan: Plan, losses: List<LostHit>) {
  <div class="losses" role="status">
    <strong>"{losses.size.with_noun("hit", "hits")} lost to the cut"</strong>
    <ul>
      for cause, labels in by_cause(plan, losses) key cause {
        <li>
          <p>"{cause}, which lost:"</p>
          for i, label in labels key i { <span class="badge verdict verdict-lost">{label}</span> }
        </li>
      }
    </ul>
  </div>
}

fn by_cause(plan: Plan, losses: [LostHit]) -> Map<Text, List<Text>> {
  var groups = Map<Text, List<Text>>()
  for loss in losses {
    mark = plan.mark(loss.mark_id) else continue
    note = if plan.frame_of(mark) is none { " (trimmed away)" } else { "" }
    groups.get_or_insert(loss.cause, []).push("{mark.spotting.label}{note}")
  }

  groups
}
