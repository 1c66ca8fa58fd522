// The director's dialogs, which mark a moment and change one.
import calls { Edit }
import editing
import editing { Draft }
import widgets/dialog
import ../../share/beats
import ../../share/plan { Mark, Plan, Spotting }
import ../../share/shots
import ../../share/shots { Frames, Picture, Shot }
import ../../src/moments
import ../../src/scenes { SceneId }
import ./layout { Field }
import ./readings { offset_text }
import ./saving { CancelButton, form_saves, StillSaving }

pub view NewMoment(at: SceneId, plan: Plan, picture: Picture, on.close) {
  var draft = Draft<Spotting>.blank().preset((edit new) => {
    new.shot_id.set(picture.shot_id)
    new.original_frame.set(picture.original_frame)
  })

  live saves = form_saves()

  fn add(spotting: Spotting) {
    await @saves.send(() => await Server.moments.add(at, spotting))
  }

  <dialog.AlertDialog aria-label="New moment" on.close={on.close()}>
    <form
      edits={edit @draft}
      key={picture}
      on.submit={
        await add(form)
        form.reset()
        on.close()
      }
    >
      <h2>"New moment"</h2>
      <SpottingFields plan={plan} spotting={edit @draft}/>
      <StillSaving saves={@saves}/>
      <footer>
        <CancelButton saves={@saves} on.click={on.close()}/>
        <button class="primary">"Mark it"</button>
      </footer>
    </form>
  </dialog.AlertDialog>
}

pub view EditMoment(at: SceneId, plan: Plan, mark: Mark, on.close) {
  var draft = Draft.of(mark.spotting)
  live decision = calls.deciding_on(mark)
  live saves = form_saves()

  fn save(change: Edit<Spotting>) {
    await @saves.send(() => await Server.moments.change(at, mark.id, change))
  }

  fn delete() {
    if await dialog.confirm(
      "Delete “{mark.spotting.label}”?",
      accept: "Delete it",
      is_destructive: true,
    ) {
      await @saves.send(() => await Server.moments.delete(at, @decision.seen))
    }
  }

  <dialog.AlertDialog aria-label="Change a moment" on.close={on.close()}>
    <form
      edits={edit @draft}
      key={mark.id}
      on.submit={
        await save(form)
        on.close()
      }
    >
      <h2>"Change a moment"</h2>
      <SpottingFields plan={plan} saved={mark.spotting} spotting={edit @draft}/>
      <StillSaving saves={@saves}/>
      <footer>
        <button type="button" class="ghost delete" on.click={await delete()}>"Delete"</button>
        <CancelButton saves={@saves} on.click={on.close()}/>
        <button class="primary">"Save"</button>
      </footer>
    </form>
  </dialog.AlertDialog>
}

// A number in At frame, and what the draft was given for it.
data Entry { number: Int, shot_id: Text, original_frame: Int, origin: Origin }

// A number is carried over when another shot is chosen. One that's typed is masked once its
// original frame has been the saved one, since Stet then doesn't count it as an edit.
type Origin = carried | typed | masked

// The draft holds the original frame, and the field shows its number. So if the editor adds to the
// shot's start meanwhile, the number goes up and the picture stays the same.
view SpottingFields(plan: Plan, saved: Spotting? = none, edit spotting: Draft<Spotting>) {
  live shot_id = @spotting.shot_id.text()
  live shot = plan.shot(@shot_id)
  live drafted_frame = @spotting.original_frame.value()
  live is_out_of_range =
    @drafted_frame is none and @spotting.original_frame.text().to_int() is not none
  var entry: Entry? = none
  live was_typed = @entry?.origin is some(:typed | :masked)

  fn enter_number(text: Text, is_typed: Bool) {
    if text.is_empty() {
      editing.enter(edit @spotting.original_frame, text)
    } else if frame_number(text) is some(number) {
      original_frame = @shot?.original_frame(number) else number
      editing.enter(edit @spotting.original_frame, "{original_frame}", shown: text)
      origin: Origin = if is_typed { :typed } else { :carried }
      @entry = Entry { number, shot_id: @shot_id, original_frame, origin }
    } else {
      editing.enter_invalid(edit @spotting.original_frame, text)
    }
  }

  // A move on another screen comes into the draft as a shot and an original frame, and Stet may
  // take either without the other. An original frame only means something in its own shot, so this
  // enters the right number again.
  task keep_number {
    restart on @shot, @drafted_frame

    (some(last), some(frame)) = (copy @entry, @drafted_frame) else return
    is_as_saved = @shot_id == saved?.shot_id and frame == saved?.original_frame
    if (frame != last.original_frame and last.origin != :masked)
        or (is_as_saved and not @was_typed) {
      take_their_number()
    } else if @shot is some(shot) and (shot.id, frame) == (last.shot_id, last.original_frame) {
      @entry = Entry { ..last, number: shot.number_of(frame) }
    } else {
      enter_number("{last.number}", @was_typed)
    }
  }

  task notice_masking {
    run while @entry?.origin == :typed and @entry?.original_frame == saved?.original_frame

    if edit @entry is some(entry) { entry.origin = :masked }
  }

  // The director chose Use theirs, or had typed no number.
  fn take_their_number() {
    @entry = none
    if saved is some(theirs)
        and theirs.shot_id != @shot_id
        and plan.shot(theirs.shot_id) is some(own) {
      enter_number("{own.number_of(theirs.original_frame)}", false)
    }
  }

  shown = number_text(@shot, @spotting.original_frame)

  <Field
    label="What happens"
    value={edit @spotting.label}
    placeholder="The door slams"
    required
    autofocus
    autocomplete="off"
  />
  <div class="fields where">
    <label>
      "In shot"
      <select value={edit @spotting.shot_id} on.change={enter_number(shown, @was_typed)}>
        for shot in plan.shots if not shot.is_dropped or shot.id == @shot_id {
          <option value={shot.id}>{shot.footage.name}</option>
        }
      </select>
    </label>
    <Field
      label="At frame"
      type="number"
      min="0"
      value={shown}
      on.input={enter_number(value, true)}
      form-part={edit @spotting.original_frame}
      form-problem={if @is_out_of_range { "Enter a whole number from 0 to 100,000." }}
      required
    />
  </div>

  // If another screen moves it too, Stet's question quotes the original frame. The style sheet
  // shows this in place of that sentence.
  if saved is some(theirs) and plan.shot(theirs.shot_id) is some(own) and own.added > 0 {
    <p class="renumbered">
      "This changed to frame {own.number_of(theirs.original_frame)} while you were editing."
    </p>
  }
  <div class="hint" aria-live="polite">
    <p>{kept_frames(plan, @shot_id)}</p>
    if @shot is some(shot) and @drafted_frame is some(frame) {
      <p>{whereabouts(plan, shot, frame)}</p>
    }
  </div>
  <label>
    <input type="checkbox" checked={edit @spotting.is_must_hit}/>
    "Must hit, so tempos that catch it rank first"
  </label>
}

fn frame_number(typed: Str) -> Frames? { Frames.of(try typed.to_int()) }

// What was typed is left alone for as long as it's right, so that the caret stays where it is.
fn number_text(shot: Shot?, original_frame: Draft<Int>) -> Text {
  typed = original_frame.text()
  (some(chosen), some(frame)) = (shot, original_frame.value()) else return typed
  if typed.to_int() == chosen.number_of(frame) { typed } else { "{chosen.number_of(frame)}" }
}

fn kept_frames(plan: Plan, shot_id: Str) -> Text {
  shot = plan.shot(shot_id) else return "The editor has deleted this shot."
  if shot.is_dropped { return "The editor has dropped this shot." }
  "Frames {shot.footage.head} to {shot.footage.last_kept()} of this shot are in the cut."
}

fn whereabouts(plan: Plan, shot: Shot, original_frame: Int) -> Text {
  number = shot.number_of(original_frame)
  frame = shots.position(plan.shots, shot.id, original_frame) else return "Frame {number} isn't."
  time = "Frame {number} is at {plan.rate.timecode(frame)}"
  landing = beats.landing(plan.rate, plan.cue else return "{time}.", frame)
  verdict = if landing.is_hit { "a hit" } else { "a miss" }
  "{time}, {verdict} ({offset_text(landing.offset).lower_ascii()})."
}
