// The director's dialogs, which mark a moment and change one.
import calls
import editing { Draft }
import widgets/dialog
import ../../share/beats
import ../../share/plan { Mark, Plan, Spotting }
import ../../share/shots
import ../../share/shots { Frames }
import ../../src/moments
import ../../src/scenes { SceneId }
import ./layout { Field }
import ./readings { offset_text }

pub data Picture { shot_id: Text, frame: Frames }

pub fn picture_at(plan: Plan, scene_frame: Int) -> Picture? {
  (shot_id, frame) = try shots.picture_at(plan.shots, scene_frame)
  Picture { shot_id, frame }
}

pub view NewMoment(at: SceneId, plan: Plan, picture: Picture, on.close) {
  var draft = Draft<Spotting>.blank().preset((edit new) => {
    new.shot_id.set(picture.shot_id)
    new.frame.set(picture.frame)
  })

  <dialog.AlertDialog aria-label="New moment" on.close={on.close()}>
    <form
      edits={edit @draft}
      key={picture}
      on.submit={
        await Server.moments.add(at, form)
        form.reset()
        on.close()
      }
    >
      <h2>"New moment"</h2>
      <SpottingFields plan={plan} spotting={edit @draft}/>
      <footer>
        <button type="button" on.click={on.close()}>"Cancel"</button>
        <button class="primary">"Mark it"</button>
      </footer>
    </form>
  </dialog.AlertDialog>
}

pub view EditMoment(at: SceneId, plan: Plan, mark: Mark, on.close) {
  var draft = Draft.of(mark.spotting)
  live decision = calls.deciding_on(mark)

  fn delete() {
    if await dialog.confirm(
      "Delete “{mark.spotting.label}”?",
      accept: "Delete it",
      is_destructive: true,
    ) {
      await Server.moments.delete(at, @decision.seen)
    }
  }

  <dialog.AlertDialog aria-label="Change a moment" on.close={on.close()}>
    <form
      edits={edit @draft}
      key={mark.id}
      on.submit={
        await Server.moments.change(at, mark.id, form)
        on.close()
      }
    >
      <h2>"Change a moment"</h2>
      <SpottingFields plan={plan} spotting={edit @draft}/>
      <footer>
        <button type="button" class="ghost delete" on.click={await delete()}>"Delete"</button>
        <button type="button" on.click={on.close()}>"Cancel"</button>
        <button class="primary">"Save"</button>
      </footer>
    </form>
  </dialog.AlertDialog>
}

view SpottingFields(plan: Plan, edit spotting: Draft<Spotting>) {
  live shot_id = @spotting.shot_id.text()

  <Field
    label="What happens"
    value={edit @spotting.label}
    placeholder="The door slams"
    required
    autofocus
    autocomplete="off"
  />
  <div class="fields where">
    <label>
      "In shot"
      <select value={edit @spotting.shot_id}>
        for shot in plan.shots if not shot.is_dropped or shot.id == @shot_id {
          <option value={shot.id}>{shot.footage.name}</option>
        }
      </select>
    </label>
    <Field label="At frame" type="number" min="0" value={edit @spotting.frame} required/>
  </div>
  <div class="hint" aria-live="polite">
    <p>{kept_frames(plan, @shot_id)}</p>
    if @spotting.frame.value() is some(frame) { <p>{whereabouts(plan, @shot_id, frame)}</p> }
  </div>
  <label>
    <input type="checkbox" checked={edit @spotting.is_must_hit}/>
    "Must hit, so tempos that catch it rank first"
  </label>
}

fn kept_frames(plan: Plan, shot_id: Str) -> Text {
  shot = plan.shot(shot_id) else return "The editor has deleted this shot."
  if shot.is_dropped { return "The editor has dropped this shot." }
  "Frames {shot.footage.head} to {shot.footage.last_kept()} of this shot are in the cut."
}

fn whereabouts(plan: Plan, shot_id: Str, shot_frame: Int) -> Text {
  frame = shots.position(plan.shots, shot_id, shot_frame) else return "Frame {shot_frame} isn't."
  time = "Frame {shot_frame} is at {plan.rate.timecode(frame)}"
  landing = beats.landing(plan.rate, plan.cue else return "{time}.", frame)
  verdict = if landing.is_hit { "a hit" } else { "a miss" }
  "{time}, {verdict} ({offset_text(landing.offset).lower_ascii()})."
}
