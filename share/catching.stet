// Catching a miss, by bending the tempo so that its nearest beat lands on it.
import ./beats
import ./beats { Cue, Tempo, tempo_text, TempoChange }
import ./frames { FrameRate }
import ./grid { Grid }
import ./plan { Target }
import ./tempo_changes
import ./tempo_changes { Refusal }

// `to` is the moment's nearest beat. A bend may begin from `earliest`, where the section that leads
// to that beat does, and begins at `usual` unless the composer picks another.
pub data Reach { earliest: Int, usual: Int, to: Int }

pub fn reach(rate: FrameRate, cue: Cue, targets: [Target], frame: Int) -> Reach {
  claim if succeeds { result.to == beats.landing(rate, cue, frame).beat }
  claim if succeeds { 0 <= result.earliest <= result.usual < result.to }

  // It's no earlier than any change or hit that's before the moment's beat.
  claim if succeeds {
    every change in cue.changes { change.beat <= result.earliest or change.beat >= result.to }
  }

  claim if succeeds {
    every target in targets {
      hit = beats.landing(rate, cue, target.frame)
      if hit.is_hit and hit.beat < result.to { hit.beat <= result.usual }
    }
  }

  grid = Grid(rate, cue)
  miss = grid.landing(frame)
  if miss.is_hit { fail Refusal { reason: "It's already a hit." } }
  if miss.beat == 0 {
    fail Refusal {
      reason: "Its nearest beat is the first, which no tempo moves. Move the start instead.",
    }
  }

  earliest: Int = cue.changes.last_where(change => change.beat < miss.beat)?.beat else 0
  var usual = earliest
  for i, target in targets {
    invariant earliest <= usual < miss.beat
    invariant every done in targets[..i] {
      hit = grid.landing(done.frame)
      if hit.is_hit and hit.beat < miss.beat { hit.beat <= usual }
    }

    landing = grid.landing(target.frame)
    if landing.is_hit and usual < landing.beat < miss.beat { usual = landing.beat }
  }

  Reach { earliest, usual, to: miss.beat }
}

// `tempo` runs from the beat `from` to the beat `to`, and `cue` is the music with that in it.
pub data Bend { from: Int, to: Int, tempo: Tempo, cue: Cue }

pub fn bend(rate: FrameRate, cue: Cue, targets: [Target], frame: Int, picked: Int? = none) -> Bend {
  // It makes the moment a hit.
  claim if succeeds { beats.landing(rate, result.cue, frame).is_hit }

  // Unless the composer picks where it begins, it loses no hit on an earlier beat.
  claim if succeeds and picked is none {
    every target in targets {
      if beats.landing(rate, cue, target.frame) returns was
          and beats.landing(rate, result.cue, target.frame) returns now {
        now.is_hit or not was.is_hit or was.beat >= result.to
      }
    }
  }

  // It bends to the moment's nearest beat, from any that was picked, and moves none before that.
  claim if succeeds { result.to == beats.landing(rate, cue, frame).beat }
  claim if succeeds {
    result.from == (picked else result.from) and 0 <= result.from < result.to
  }

  claim if succeeds { beats.agree_before(cue, result.cue, result.from) }

  // Its tempo is the exact one, rounded to hundredths, halves up.
  claim if succeeds {
    beats.is_tempo_to_land(rate, cue, result.from, result.to, frame, result.tempo)
  }

  Reach { earliest, usual, to } = reach(rate, cue, targets, frame)
  from = picked else usual
  if not (earliest <= from < to) {
    (first, last) = (cue.place_text(earliest), cue.place_text(to - 1))
    fail Refusal { reason: "The bend has to begin in its own section, from {first} to {last}." }
  }

  tempo = match Grid(rate, cue).tempo_to_land(from, to, frame) {
    :found(found) => found
    :too_slow => fail Refusal { reason: "That would need a tempo below 20." }
    :too_fast => fail Refusal { reason: "That would need a tempo above 300." }
  }

  bent = with_bend(cue, from, to, tempo)
  if not beats.landing(rate, bent, frame).is_hit {
    fail Refusal {
      reason: "It would still miss at {tempo_text(tempo)} BPM, the nearest tempo in hundredths.",
    }
  }

  prove every target in targets {
    if beats.landing(rate, cue, target.frame) returns was and was.is_hit and was.beat <= from {
      beats.is_within(rate, bent, target.frame, was.beat)
    }
  } by {
    beats.hit_stays(
      rate,
      cue,
      bent,
      from,
      target.frame,
      beats.landing(rate, cue, target.frame).beat,
    )
  }

  Bend { from, to, tempo, cue: bent }
}

fn with_bend(cue: Cue, from: Int, to: Int, tempo: Tempo) -> Cue {
  require from < to
  claim if succeeds {
    result == Cue { ..cue, tempo: result.tempo, changes: result.changes }
      and beats.agree_before(cue, result, from)
  }

  bent = if from == 0 or cue.change_at(from) is not none {
    tempo_changes.altered(cue, from, tempo)
  } else {
    tempo_changes.added(cue, TempoChange { beat: from, tempo })
  }

  if cue.last_beat == to or cue.change_at(to) is not none { return bent }
  tempo_changes.added(bent, TempoChange { beat: to, tempo: cue.tempo_after(to) })
}
