// The director's dialogs, which mark a moment and change one.
import calls { Edit }
import editing { Draft }
import widgets/dialog
import ../../share/beats
import ../../share/plan { Mark, Plan, Spotting }
import ../../share/shots
import ../../share/shots { Picture, Shot }
import ../../src/moments
import ../../src/scenes { SceneId }
import ./at_frame { AtFrame, KeepNumber, TheirNumber }
import ./layout { Field }
import ./readings { offset_text }
import ./saving { CancelButton, form_saves, StillSaving }

pub view NewMoment(at: SceneId, plan: Plan, picture: Picture, on.close) {
  var draft = Draft<Spotting>.blank().preset((edit new) => {
    new.shot_id.set(picture.shot_id)
    new.original_frame.set(picture.original_frame)
  })

  live saves = form_saves()

  fn add(spotting: Spotting) {
    await @saves.send(() => await Server.moments.add(at, spotting))
  }

  <dialog.AlertDialog aria-label="New moment" on.close={on.close()}>
    <form
      edits={edit @draft}
      key={picture}
      on.submit={
        await add(form)
        form.reset()
        on.close()
      }
    >
      <h2>"New moment"</h2>
      <SpottingFields plan={plan} spotting={edit @draft}/>
      <StillSaving saves={@saves}/>
      <footer>
        <CancelButton saves={@saves} on.click={on.close()}/>
        <button class="primary">"Mark it"</button>
      </footer>
    </form>
  </dialog.AlertDialog>
}

pub view EditMoment(at: SceneId, plan: Plan, mark: Mark, on.close) {
  var draft = Draft.of(mark.spotting)
  live decision = calls.deciding_on(mark)
  live saves = form_saves()

  fn save(change: Edit<Spotting>) {
    await @saves.send(() => await Server.moments.change(at, mark.id, change))
  }

  fn delete() {
    if await dialog.confirm(
      "Delete “{mark.spotting.label}”?",
      accept: "Delete it",
      is_destructive: true,
    ) {
      await @saves.send(() => await Server.moments.delete(at, @decision.seen))
    }
  }

  <dialog.AlertDialog aria-label="Change a moment" on.close={on.close()}>
    <form
      edits={edit @draft}
      key={mark.id}
      on.submit={
        await save(form)
        on.close()
      }
    >
      <h2>"Change a moment"</h2>
      <SpottingFields plan={plan} saved={mark.spotting} spotting={edit @draft}/>
      <StillSaving saves={@saves}/>
      <footer>
        <button type="button" class="ghost delete" on.click={await delete()}>"Delete"</button>
        <CancelButton saves={@saves} on.click={on.close()}/>
        <button class="primary">"Save"</button>
      </footer>
    </form>
  </dialog.AlertDialog>
}

// at_frame.stet has the rule for the number in At frame.
view SpottingFields(plan: Plan, saved: Spotting? = none, edit spotting: Draft<Spotting>) {
  live shot_id = @spotting.shot_id.text()
  live shot = plan.shot(@shot_id)
  var number = AtFrame()

  // A handler sees this as it was drawn, so choosing a shot carries over the number from before.
  shown = at_frame.text(@shot, @spotting.original_frame)

  <KeepNumber plan={plan} saved={saved} draft={edit @spotting} field={edit @number}/>
  <Field
    label="What happens"
    value={edit @spotting.label}
    placeholder="The door slams"
    required
    autofocus
    autocomplete="off"
  />
  <div class="fields where">
    <label>
      "In shot"
      <select
        value={edit @spotting.shot_id}
        on.change={@number.carry_over(edit @spotting, plan, shown)}
      >
        for shot in plan.shots if not shot.is_dropped or shot.id == @shot_id {
          <option value={shot.id}>{shot.footage.name}</option>
        }
      </select>
    </label>
    <Field
      label="At frame"
      type="number"
      min="0"
      value={shown}
      on.input={@number.type_in(edit @spotting, plan, value)}
      form-part={edit @spotting.original_frame}
      form-problem={at_frame.problem(@spotting.original_frame)}
      required
    />
  </div>
  <TheirNumber plan={plan} saved={saved}/>
  <div class="hint" aria-live="polite">
    <p>{kept_frames(plan, @shot_id)}</p>
    if @shot is some(shot) and @spotting.original_frame.value() is some(frame) {
      <p>{whereabouts(plan, shot, frame)}</p>
    }
  </div>
  <label>
    <input type="checkbox" checked={edit @spotting.is_must_hit}/>
    "Must hit, so tempos that catch it rank first"
  </label>
}

fn kept_frames(plan: Plan, shot_id: Str) -> Text {
  shot = plan.shot(shot_id) else return "The editor has deleted this shot."
  if shot.is_dropped { return "The editor has dropped this shot." }
  "Frames {shot.footage.head} to {shot.footage.last_kept()} of this shot are in the cut."
}

fn whereabouts(plan: Plan, shot: Shot, original_frame: Int) -> Text {
  number = shot.number_of(original_frame)
  frame = shots.position(plan.shots, shot.id, original_frame) else return "Frame {number} isn't."
  time = "Frame {number} is at {plan.rate.timecode(frame)}"
  landing = beats.landing(plan.rate, plan.cue else return "{time}.", frame)
  verdict = if landing.is_hit { "a hit" } else { "a miss" }
  "{time}, {verdict} ({offset_text(landing.offset).lower_ascii()})."
}
