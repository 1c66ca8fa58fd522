// The composer's edits to the tempo changes and the end, and the reason for each that's refused.
import ./beats
import ./beats { BeatCount, Cue, max_changes, Tempo, TempoChange }

pub data Refusal { reason: Text }

// The reverse of `Cue.bar_and_beat`.
pub fn count_of(cue: Cue, bar: Int, beat: Int) -> BeatCount {
  claim if succeeds { cue.bar_and_beat(result) == (bar, beat) }

  if bar < 1 { fail Refusal { reason: "Bars are counted from 1." } }
  if not (1 <= beat <= cue.beats_per_bar) {
    beats = cue.beats_per_bar.with_noun("beat", "beats")
    fail Refusal { reason: "A bar has {beats}, so there's no beat {beat}." }
  }

  count = (bar - 1).checked_mul(cue.beats_per_bar)?.checked_add(beat - 1) else fail too_late()
  BeatCount.of(count) else fail too_late()
}

fn too_late() -> Refusal { Refusal { reason: "That's later than any scene can reach." } }

pub fn added(cue: Cue, change: TempoChange) -> Cue {
  claim succeeds
    == (change.beat > 0
      and not cue.changes.any(other => other.beat == change.beat)
      and (cue.last_beat is none or cue.has_beat(change.beat + 1))
      and cue.changes.size < 30)
  claim if succeeds {
    result == Cue { ..cue, changes: result.changes }
      and is_permutation(result.changes, cue.changes + [change])
      and beats.agree_before(cue, result, change.beat)
  }

  place = cue.place_text(change.beat)
  if change.beat == 0 {
    fail Refusal { reason: "A change can't be on the first beat. Set the first tempo instead." }
  }

  if cue.change_at(change.beat) is not none {
    fail Refusal { reason: "There's already a change at {place}." }
  }

  if cue.last_beat is some(last) and change.beat >= last {
    fail Refusal { reason: "A change has to come before the end, at {cue.place_text(last)}." }
  }

  if cue.changes.size >= max_changes {
    fail Refusal { reason: "That needs over {max_changes} tempo changes, which is the most." }
  }

  var changes = copy cue.changes
  changes.insert(changes.partition_point(other => other.beat < change.beat), change)
  Cue { ..cue, changes }
}

// Replaces the tempo of the section that begins at `beat`, if one does.
pub fn altered(cue: Cue, beat: Int, tempo: Tempo) -> Cue {
  claim beats.agree_before(cue, result, beat)

  if beat == 0 { return Cue { ..cue, tempo } }
  changes = cue.changes.map(change => {
    if change.beat == beat { TempoChange { ..change, tempo } } else { change }
  })

  Cue { ..cue, changes }
}

pub fn removed(cue: Cue, beat: Int) -> Cue {
  claim beats.agree_before(cue, result, beat)

  Cue { ..cue, changes: cue.changes.filter(change => change.beat != beat) }
}

pub fn ended(cue: Cue, beat: BeatCount) -> Cue {
  if cue.changes.last() is some(last) and beat <= last.beat {
    fail Refusal {
      reason: "The end has to come after the last change, at {cue.place_text(last.beat)}.",
    }
  }

  Cue { ..cue, last_beat: beat }
}
