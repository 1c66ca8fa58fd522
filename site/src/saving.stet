// Closing a form doesn't stop what it has sent. So from the press until the page knows what became
// of it, a form says so, and offers no way to cancel.
import calls { CallError }

// A form sends its change through one of these.
pub helper form_saves() {
  var unanswered = 0

  // The page has stopped waiting, and the server never said whether it was saved.
  var is_in_doubt = false

  pub live is_on_its_way = @unanswered > 0
  pub live may_be_saved = @is_on_its_way or @is_in_doubt

  pub fn send(save: fn() fails CallError) {
    @unanswered += 1
    on_exit(() => { @unanswered -= 1 })
    await save() catch failure {
      if failure.kind is :uncertain { @is_in_doubt = true }
      fail failure
    }

    @is_in_doubt = false
  }

  pub fn forget_doubt() { @is_in_doubt = false }
}

pub view StillSaving(saves: form_saves, ...p) {
  if not saves.may_be_saved { return }
  <p class="still-saving" ...>
    if saves.is_on_its_way {
      "This is still being saved, and can't be stopped."
    } else {
      "This may still be saved, and can't be stopped."
    }
  </p>
}

pub view CancelButton(saves: form_saves, ...button) {
  <button type="button" ...>
    if saves.may_be_saved { "Close" } else { "Cancel" }
  </button>
}
