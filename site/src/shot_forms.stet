// The editor's forms, which add a shot and trim one.
import calls { Edit }
import editing { Draft }
import form_state
import widgets/dialog
import ../../share/advice
import ../../share/frames { frames_text }
import ../../share/plan { lost_hits, names_of, Plan }
import ../../share/shots { Footage, Length, Shot, Trim }
import ../../share/words { Title }
import ../../src/cut
import ../../src/scenes { SceneId }
import ./layout { Field }
import ./saving { CancelButton, form_saves, StillSaving }
import ./trial { impact_of, ImpactList, Trying }

pub view AddShot(at: SceneId, count: Int) {
  live usual_name = "Shot {count + 1}"

  fn add(name: Title?, length: Length) {
    await Server.cut.add(at, [Footage { name: name else @usual_name, length }])
  }

  <form
    class="fields add-shot"
    on.submit={
      await add(form)
      form.reset()
      Window.focus("shot-name")
    }
  >
    <Field
      label="New shot"
      id="shot-name"
      name="name"
      placeholder={@usual_name}
      autocomplete="off"
    />
    <Field label="Frames" name="length" inputmode="numeric" required autocomplete="off"/>
    <button class="primary">"Add shot"</button>
  </form>
}

// Which shot's trim form is open. The form closes when
// - it's saved or canceled
// - Trim is pressed on another shot, unless a save may still be made or the editor keeps a change
// - its shot leaves the cut
// - an addition that's in doubt turns up saved, since the form would offer to add its frames again
pub helper trimming(plan: Plan) {
  var shot_id: Text? = none
  pub live shot = plan.shots.first_where(shot => shot.id == @shot_id and not shot.is_dropped)
  pub live saves = form_saves(@shot)

  pub fn open(id: Text) {
    if @shot is not none and @saves.may_be_saved {
      Window.focus("trim-saving")
      return
    }

    if @shot is some(other) and other.id != id and form_state.is_dirty("trim") {
      question = "Discard your change to “{other.footage.name}”?"
      if not await dialog.confirm(question, accept: "Discard it", decline: "Keep it") { return }
    }

    @shot_id = id
  }

  pub fn close() { @shot_id = none }

  // Putting its shot back mustn't open the form again, and the next one mustn't have its doubt.
  task close_for_good {
    run while @shot is none or @saves.has_turned_up

    close()
    @saves.forget_doubt()
  }
}

pub view TrimForm(at: SceneId, plan: Plan, shot: Shot, saves: form_saves<Shot>, on.close) {
  var draft = Draft.of(shot.trim())
  var is_dropping = false
  live tried = @draft.value().map(trim => shot.with_trim(trim))

  // The server only lets a save lose the hits that the editor was shown. So this one value is both
  // what the form shows and what it sends as shown.
  live impact = impact_of(plan, plan.with_shot(@tried else shot))

  fn save(change: Edit<Trim>) {
    warned_of = @impact.lost.map(mark => mark.id)
    addition = if form_state.typed(change).add_to_start > 0 { @tried } else { none }
    await saves.send(() => await Server.cut.trim(at, shot.id, change, warned_of), awaited: addition)
  }

  <form
    id="trim"
    class="workbench part-editor"
    edits={edit @draft}
    key={shot.id}
    on.submit={
      await save(form)
      on.close()
    }
  >
    <Field label="Shot" value={edit @draft.name} required autocomplete="off"/>
    <div class="fields">
      <Field label="Add to start" type="number" min="0" value={edit @draft.add_to_start} required/>
      <Field label="Full length" type="number" min="1" value={edit @draft.length} required/>
    </div>
    <div class="fields">
      <Field label="Trim from start" type="number" min="0" value={edit @draft.head} required/>
      <Field
        label="Trim from end"
        type="number"
        min="0"
        value={edit @draft.tail}
        required
        autofocus
      />
    </div>
    if @tried is some(tried) {
      <p class="kept">"Leaves " <strong>{frames_text(tried.kept())}</strong> " in the cut"</p>
      if tried != shot {
        <Trying trial={:shot(tried)}/>
        <ImpactList impact={@impact}/>
        if not @impact.lost.is_empty() {
          <SafeTrims
            plan={plan}
            shot={shot}
            wanted={tried}
            on.pick={
              @draft.head.set(value.head)
              @draft.tail.set(value.tail)
            }
          />
        }
      }
    }
    <StillSaving saves={saves} id="trim-saving" tabindex="-1"/>
    <footer class="row">
      <button class="primary">"Save"</button>

      // If the save is refused, what was typed has to be here to go ahead from.
      <CancelButton saves={saves} disabled={saves.is_on_its_way} on.click={on.close()}/>
      <button type="button" class="ghost end" on.click={@is_dropping = true}>
        "Drop from the cut"
      </button>
    </footer>

    // It's inside the form so that a drop isn't reported as having lost what was typed there.
    if @is_dropping {
      <DropDialog at={at} plan={plan} shot={shot} saves={saves} on.close={@is_dropping = false}/>
    }
  </form>
}

// What it says follows the others' changes, and it stays open if the drop is refused.
view DropDialog(at: SceneId, plan: Plan, shot: Shot, saves: form_saves<Shot>, on.close) {
  live lost = lost_hits(plan, plan.with_shot(Shot { ..shot, is_dropped: true }))
  live question = "Drop “{shot.footage.name}” from the cut?"
  var problem: Text? = none

  fn drop_shot() {
    @problem = none
    warned_of = @lost.map(mark => mark.id)
    await saves.send(
      () => await Server.cut.set_dropped(at, shot.id, true, warned_of)
    ) catch failure {
      @problem = failure.message
    }
  }

  <dialog.AlertDialog aria-label={@question} aria-describedby="drop-cost" on.close={on.close()}>
    <h2>{@question}</h2>
    <p id="drop-cost" aria-live="polite">
      if @lost.is_empty() { "No hit will be lost." } else { "That will lose {names_of(@lost)}." }
      " You can put it back later."
    </p>
    if @problem is some(problem) { <p class="form-error" role="alert">{problem}</p> }
    <StillSaving saves={saves}/>
    <footer>
      <CancelButton saves={saves} on.click={on.close()}/>
      <button type="button" class="primary" on.click={await drop_shot()}>"Drop it"</button>
    </footer>
  </dialog.AlertDialog>
}

view SafeTrims(plan: Plan, shot: Shot, wanted: Shot, on.pick: Footage) {
  live end: advice.End = if wanted.first_shown() != shot.first_shown() { :start } else { :end }
  live safe = advice.safe_trims(plan, shot, wanted, @end)

  if @safe.is_empty() { return }
  <div class="row advice">
    <span>"To keep every hit, trim"</span>
    for i, footage in @safe key i {
      <button type="button" class="small" on.click={on.pick(footage)}>
        "{advice.trim_at(footage, @end)} from the {@end.name}"
      </button>
    }
  </div>
}
