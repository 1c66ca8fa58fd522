// The shots in order. The editor also gets the controls to change them.
import calls
import extra/sortable { Sortable }
import widgets/dialog
import ../../share/frames { frames_text }
import ../../share/plan { Plan }
import ../../share/shots
import ../../share/shots { Footage, Shot }
import ../../src/cut
import ../../src/scenes { SceneId }
import ./layout { Empty }
import ./paste_shots { PasteShots }
import ./shot_forms { AddShot, TrimForm, trimming }

pub view ShotsPanel(at: SceneId, plan: Plan, is_mine: Bool) {
  if is_mine {
    <EditorsShots at={at} plan={plan}/>
  } else if plan.shots.is_empty() {
    <Empty title="No shots yet">"The editor enters them, with their lengths in frames."</Empty>
  } else {
    <ol class="list">
      for shot in plan.shots { <li><ShotSummary shot={shot}/></li> }
    </ol>
  }
}

view EditorsShots(at: SceneId, plan: Plan) {
  var is_pasting = false
  live in_order = with_pending_moves(
    plan.shots,
    Server.cut.move.pending.map(call => (call.args.id, call.args.next_id)),
  )
  live trim = trimming(plan)

  if @trim.shot is some(shot) {
    <TrimForm
      key={shot.id}
      at={at}
      plan={plan}
      shot={shot}
      saves={@trim.saves}
      on.close={@trim.close()}
    />
  }
  <div class="stack" hidden={@trim.shot is not none}>
    <AddShot at={at} count={plan.shots.size}/>
    <button class="link paste" on.click={@is_pasting = true}>"Paste a list of shots"</button>
  </div>
  if @is_pasting {
    <PasteShots at={at} count={plan.shots.size} on.close={@is_pasting = false}/>
  }
  <Sortable
    items={@in_order}
    id={shot => shot.id}
    name={shot => shot.footage.name}
    label="Shots"
    by_handle_only
    on.move={Server.cut.move(at, value.id, value.before)}
  >
    view row(shot) {
      <ShotSummary shot={shot}/>
      if shot.is_dropped {
        <DroppedButtons at={at} plan={plan} shot={shot}/>
      } else {
        <button
          class="small"
          aria-label="Trim {shot.footage.name}"
          on.click={await @trim.open(shot.id)}
        >
          "Trim"
        </button>
      }
    }
  </Sortable>
}

// A row that has been dragged stays where it was put while the server answers.
fn with_pending_moves(saved: [Shot], moves: [(Text, Text?)]) -> List<Shot> {
  var ordered: List<Shot> = saved
  for (id, next_id) in moves { ordered = shots.moved(ordered, id, next_id) else continue }
  ordered
}

view ShotSummary(shot: Shot) {
  <div class="shot" class.dropped={shot.is_dropped}>
    <div>
      <strong class="shot-name">{shot.footage.name}</strong>
      if shot.is_dropped {
        <small>"Dropped from the cut"</small>
      } else if shot.kept() < shot.footage.length {
        <small>{trims_text(shot.footage)}</small>
      }
    </div>
    if not shot.is_dropped {
      <span class="shot-length">{frames_text(shot.kept())}</span>
    }
  </div>
}

fn trims_text(footage: Footage) -> Text {
  ends = [(footage.head, "start"), (footage.tail, "end")].filter(((frames, _)) => frames > 0)
  ends.map(((frames, end)) => "{frames} off the {end}").join(", ")
}

view DroppedButtons(at: SceneId, plan: Plan, shot: Shot) {
  live decision = calls.deciding_on(shot)

  if not plan.has_marks_in(shot.id) {
    <button
      class="ghost small"
      aria-label="Delete {shot.footage.name}"
      on.click={
        if await dialog.confirm(
          "Delete “{shot.footage.name}”?",
          accept: "Delete",
          is_destructive: true,
        ) {
          await Server.cut.delete(at, @decision.seen)
        }
      }
    >
      "Delete"
    </button>
  }
  <button
    class="small"
    aria-label="Put back {shot.footage.name}"
    on.click={await Server.cut.set_dropped(at, shot.id, false, [])}
  >
    "Put back"
  </button>
}
