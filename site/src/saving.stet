// Closing a form doesn't stop what it has sent. So from the press until the page knows what became
// of it, a form says so, and offers no way to cancel.
import calls { CallError }

// The page has stopped waiting for a save, and the server never said whether it was made.
data Doubt<Saved> { awaited: Saved? }

// A form sends its change through one of these. To learn if a save that's in doubt turns up, it
// passes what's `saved` here, and tells `send` what that would become.
pub helper form_saves<Saved: Copy + Equal + Owned>(saved: Saved? = some(())) {
  var unanswered = 0
  var doubt: Doubt<Saved>? = none

  pub live is_on_its_way = @unanswered > 0
  pub live may_be_saved = @is_on_its_way or @doubt is not none
  pub live has_turned_up = saved is not none and @doubt?.awaited == saved

  // If a save with nothing `awaited` is left in doubt too, an earlier one can still turn up.
  pub fn send(save: fn() fails CallError, awaited: Saved? = none) {
    @unanswered += 1
    on_exit(() => { @unanswered -= 1 })
    await save() catch failure {
      if failure.kind is :uncertain { @doubt = Doubt { awaited: awaited else @doubt?.awaited } }
      fail failure
    }

    @doubt = none
  }

  pub fn forget_doubt() { @doubt = none }
}

pub view StillSaving<Saved: Copy + Equal + Owned>(saves: form_saves<Saved>, ...p) {
  if not saves.may_be_saved { return }
  <p class="still-saving" ...>
    if saves.is_on_its_way {
      "This is still being saved, and can't be stopped."
    } else {
      "This may still be saved, and can't be stopped."
    }
  </p>
}

pub view CancelButton<Saved: Copy + Equal + Owned>(saves: form_saves<Saved>, ...button) {
  <button type="button" ...>
    if saves.may_be_saved { "Close" } else { "Cancel" }
  </button>
}
