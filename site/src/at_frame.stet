// The number in the director's At frame.
//
// The draft holds an original frame, and the field shows its number in the form's shot. The rule:
// - If frames are added to that shot's start, the number goes up, so the picture stays the same.
// - If the form's shot changes, the number stays the same, whoever changed it.
// - If another screen moves the moment, a number that was typed here stays, until the director
//   presses Use theirs. Then, or if none was typed, it's the other screen's number.
//
// The draft keeps the first of those by itself. The others take work, because Stet brings another
// screen's move into the draft as a shot and an original frame, and may take either without the
// other. An original frame only means something in its own shot.
import editing
import editing { Draft }
import ../../share/plan { Plan, Spotting }
import ../../share/shots { Frames, Shot }

// A form has one of these beside its draft. `kept` is none while the draft can just follow what's
// saved.
pub type AtFrame { kept: Kept? = none }

pub fn AtFrame.new() -> AtFrame { AtFrame {} }

// The number that the field is to keep, and what the draft was last given for it.
data Kept { number: Int, shot_id: Text, original_frame: Int, source: Source }

type Source =
  | carried_over  // from another shot, with nothing typed
  | typed

  // It was typed, and its original frame is or has been the saved one. Stet sees no edit then, so
  // it lets another screen's move replace it unasked, which mustn't be taken for Use theirs.
  | typed_as_saved

// ## What the field shows

// What was typed is left alone for as long as it's right, so that the caret stays where it is.
pub fn text(shot: Shot?, original_frame: Draft<Int>) -> Text {
  typed = original_frame.text()
  (some(chosen), some(frame)) = (shot, original_frame.value()) else return typed
  if typed.to_int() == chosen.number_of(frame) { typed } else { "{chosen.number_of(frame)}" }
}

// An original frame can be any whole number, so Stet has no message for one that's out of range.
pub fn problem(original_frame: Draft<Int>) -> Text? {
  is_out_of_range = original_frame.value() is none and original_frame.text().to_int() is not none
  if is_out_of_range { "Enter a whole number from 0 to 100,000." } else { none }
}

// ## What the director does

pub fn AtFrame.type_in(edit self, edit draft: Draft<Spotting>, plan: Plan, typed: Str) {
  @enter(edit draft, plan, typed, :typed)
}

// Keeps this number, now that the draft has another shot or another original frame.
pub fn AtFrame.carry_over(edit self, edit draft: Draft<Spotting>, plan: Plan, number: Str) {
  was_typed = @kept?.source is some(:typed | :typed_as_saved)
  @enter(edit draft, plan, number, if was_typed { :typed } else { :carried_over })
}

// Gives the draft the original frame that has this number in the draft's shot.
fn AtFrame.enter(edit self, edit draft: Draft<Spotting>, plan: Plan, shown: Str, source: Source) {
  if shown.is_empty() {
    editing.enter(edit draft.original_frame, shown)
  } else if frame_number(shown) is some(number) {
    shot_id = Text(draft.shot_id.text())
    original_frame = plan.shot(shot_id)?.original_frame(number) else number
    editing.enter(edit draft.original_frame, "{original_frame}", shown: shown)
    @kept = Kept { number, shot_id, original_frame, source }
  } else {
    editing.enter_invalid(edit draft.original_frame, shown)
  }
}

fn frame_number(shown: Str) -> Frames? { Frames.of(try shown.to_int()) }

// ## What other screens do

// What has happened to the draft since it was given the number that's kept. Stet doesn't say.
type Event =
  | their_frame_taken  // by Use theirs, or because nothing was typed
  | typed_frame_overwritten  // as `typed_as_saved` explains
  | back_at_saved_place  // with nothing typed, so there's nothing left to keep
  | shot_swapped  // by another screen's move or Use theirs, or else the shot has been deleted
  | same_picture(number: Int)  // whose number is higher if frames have been added

fn event_since(kept: Kept, shot_id: Str, shot: Shot?, frame: Int, saved: Spotting?) -> Event {
  if frame != kept.original_frame {
    return if kept.source == :typed_as_saved {
      :typed_frame_overwritten
    } else {
      :their_frame_taken
    }
  }

  is_saved_place = shot_id == saved?.shot_id and frame == saved?.original_frame
  if is_saved_place and kept.source == :carried_over { return :back_at_saved_place }
  if shot is some(own) and own.id == kept.shot_id { return :same_picture(own.number_of(frame)) }
  :shot_swapped
}

// This draws nothing, and is a view since a helper can't edit a draft. `saved` is none for a new
// moment.
pub view KeepNumber(
  plan: Plan,
  saved: Spotting?,
  edit draft: Draft<Spotting>,
  edit field: AtFrame,
) {
  live shot_id = @draft.shot_id.text()
  live shot = plan.shot(@shot_id)
  live drafted_frame = @draft.original_frame.value()

  task keep_number {
    restart on @shot, @drafted_frame

    (some(kept), some(frame)) = (copy @field.kept, @drafted_frame) else return
    match event_since(kept, @shot_id, @shot, frame, saved) {
      :their_frame_taken | :back_at_saved_place => take_their_number()
      :typed_frame_overwritten | :shot_swapped => carry_over(kept.number)
      :same_picture(number) => @field.kept = Kept { ..kept, number }
    }
  }

  // This is noted as it happens, since another frame is the saved one by the time that it matters.
  task note_typed_as_saved {
    run while @field.kept?.source == :typed and @field.kept?.original_frame == saved?.original_frame

    if edit @field.kept is some(kept) { kept.source = :typed_as_saved }
  }

  // It works on a copy, since a view can't edit two of its parameters at once.
  fn carry_over(number: Int) {
    var next = copy @field
    next.carry_over(edit @draft, plan, "{number}")
    @field = next
  }

  // The draft has their original frame, which only gives their number if the form has their shot.
  fn take_their_number() {
    @field.kept = none
    if saved is some(theirs)
        and theirs.shot_id != @shot_id
        and plan.shot(theirs.shot_id) is some(own) {
      carry_over(own.number_of(theirs.original_frame))
    }
  }
}

// If both screens have changed the frame, Stet asks what to keep, and quotes the original frame.
// That's the wrong number once frames have been added, so at_frame.css shows this in its place.
// It goes just after the row that has the field.
pub view TheirNumber(plan: Plan, saved: Spotting?) {
  if saved is some(theirs) and plan.shot(theirs.shot_id) is some(own) and own.added > 0 {
    <p class="their-number">
      "This changed to frame {own.number_of(theirs.original_frame)} while you were editing."
    </p>
  }
}
