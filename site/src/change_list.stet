// The tempo changes and the end, in the composer's form. They're kept as counts of beats, so a bar
// and a beat are entered in a dialog, and read by whatever the meter then is.
import calls
import editing { Draft }
import icons { Icon }
import widgets/dialog
import ../../share/beats { BeatCount, Cue, Tempo, tempo_text, TempoChange }
import ../../share/tempo_changes
import ./layout { Field }
import ./readings { capitalized }

pub type Placing = new_change | change(beat: BeatCount) | end

// `cue` is what has been typed so far.
pub view ChangeList(cue: Cue, edit draft: Draft<Cue>, on.place: Placing) {
  if not @draft.changes.is_empty() or @draft.last_beat.value() is not none {
    <ul class="changes" aria-label="Tempo changes and the end">
      for i, change in cue.changes key change.beat {
        place = cue.place_text(change.beat)
        <li>
          <Place label="Move the change at {place}" on.click={on.place(:change(change.beat))}>
            {capitalized(place)}
          </Place>
          <div>
            <span class="input">
              <input
                aria-label="Tempo from {place}"
                inputmode="decimal"
                value={edit @draft.changes[i].tempo}
                required
              />
              <span>"BPM"</span>
            </span>
          </div>
          <Remove label="Remove the change at {place}" on.click={_ = @draft.changes.remove(i)}/>
        </li>
      }
      if @draft.last_beat.value() is some(beat) {
        <li>
          <Place label="Move the end" on.click={on.place(:end)}>
            {capitalized(cue.place_text(beat))}
          </Place>
          <div>"The end"</div>
          <Remove label="Remove the end" on.click={@draft.last_beat.set(none)}/>
        </li>
      }
    </ul>
  }
  <div class="row">
    <button type="button" class="small" on.click={on.place(:new_change)}>
      <Icon name={icons.plus}/>
      "Add a tempo change"
    </button>
    if @draft.last_beat.value() is none {
      <button type="button" class="small" on.click={on.place(:end)}>"Set the end"</button>
    }
  </div>
}

view Place(label: Str, children: view(), on.click) {
  <button type="button" class="ghost small change-place" aria-label={label} on.click={on.click()}>
    <Icon name={icons.pencil}/>
    children()
  </button>
}

view Remove(label: Str, on.click) {
  <button type="button" class="ghost icon small" aria-label={label} on.click={on.click()}>
    <Icon name={icons.x}/>
  </button>
}

// What's entered goes into the draft, so it's only tried until the music is saved.
pub view PlaceDialog(placing: Placing, cue: Cue, edit draft: Draft<Cue>, on.close) {
  live title = match placing {
    :new_change => "Add a tempo change"
    :change(_) => "Move a tempo change"
    :end => "The music's last beat"
  }

  live old_beat: Int? = match placing {
    :new_change => none
    :change(beat) => Int(beat)
    :end => cue.last_beat
  }

  live old_place = @old_beat.map(beat => cue.bar_and_beat(beat))

  fn place_end(bar: Int, beat: Int) {
    ended = tempo_changes.ended(cue, tempo_changes.count_of(cue, bar, beat)) catch refusal {
      fail calls.invalid(refusal.reason)
    }

    @draft.last_beat.set(ended.last_beat)
  }

  // The other rows are left alone, since one may be half typed.
  fn place_change(bar: Int, beat: Int, tempo: Tempo) {
    others = if @old_beat is some(moved) { tempo_changes.removed(cue, moved) } else { cue }
    change = checked_change(others, bar, beat, tempo) catch refusal {
      fail calls.invalid(refusal.reason)
    }

    @draft.changes.retain(row => row.beat.value() != @old_beat)
    @draft.changes.insert(others.changes.count(other => other.beat < change.beat), Draft.of(change))
  }

  <dialog.AlertDialog aria-label={@title} on.close={on.close()}>
    // allow(unchecked-edit): this saves nothing, and only fills in the music's draft.
    <form
      data-never-store=""
      on.submit={
        if placing == :end { place_end(form) } else { place_change(form) }
        on.close()
      }
    >
      <h2>{@title}</h2>
      <div class="fields">
        <Field label="Bar" name="bar" type="number" value={@old_place?.0} required autofocus/>
        <Field label="Beat" name="beat" type="number" value={@old_place?.1 else 1} required/>
        if placing != :end {
          tempo = @old_beat.map(beat => tempo_text(cue.tempo_after(beat)))
          <Field label="New tempo" name="tempo" type="number" step="any" value={tempo} required/>
        }
      </div>
      <small>
        if placing == :end {
          "No beats follow this one."
        } else {
          "That beat stays where it is, and the new tempo spaces the beats after it."
        }
        " It's only tried until you save the music."
      </small>
      <footer>
        <button type="button" on.click={on.close()}>"Cancel"</button>
        <button class="primary">"Try it"</button>
      </footer>
    </form>
  </dialog.AlertDialog>
}

fn checked_change(others: Cue, bar: Int, beat: Int, tempo: Tempo) -> TempoChange {
  change = TempoChange { beat: tempo_changes.count_of(others, bar, beat), tempo }
  _ = tempo_changes.added(others, change)
  change
}
