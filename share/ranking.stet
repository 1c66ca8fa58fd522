// Scoring a piece of music against the moments, and ranking the tempos by that.
import ./beats
import ./beats { Cue, Hundredths, Landing, Tempo, WholeTempo }
import ./frames { FrameRate }
import ./grid { Grid }
import ./plan { Target }
import ./tempo_changes

// `average_error` is in frames, and is over the hits alone.
pub data Score { must_hits: Int, hits: Int, average_error: Hundredths }

pub fn score(rate: FrameRate, cue: Cue, targets: [Target]) -> Score {
  claim result.hits == targets.count(target => beats.landing(rate, cue, target.frame).is_hit)
  claim result.must_hits
    == targets.count(target => target.is_must_hit and beats.landing(rate, cue, target.frame).is_hit)
  claim result.average_error
    == average_error(targets.map(target => beats.landing(rate, cue, target.frame)))

  grid = Grid(rate, cue)
  landings = targets.map(target => grid.landing(target.frame))
  Score {
    must_hits: targets.count(target => target.is_must_hit and grid.landing(target.frame).is_hit),
    hits: landings.count(landing => landing.is_hit),
    average_error: average_error(landings),
  }
}

// To the nearest hundredth. An early hit doesn't make up for a late one.
fn average_error(landings: [Landing]) -> Hundredths {
  spec count = landings.count(landing => landing.is_hit)
  spec total = landings.sum(landing => if landing.is_hit { landing.offset.units.abs() } else { 0 })
  claim if count == 0 { result == 0 } else { 2 * (result.units * count - total).abs() <= count }

  hits = landings.filter(landing => landing.is_hit)
  if hits.is_empty() { return 0 }
  Hundredths.units(beats.divide_rounding(hits.sum(hit => hit.offset.units.abs()), hits.size))
}

pub fn Score.catches_more_than(self, other: Score) -> Bool {
  (@must_hits, @hits) > (other.must_hits, other.hits)
}

pub data Ranked { tempo: WholeTempo, score: Score }

// Replaces the tempo of one section, which is named by the beat that it begins on.
pub fn at_tempo(cue: Cue, tempo: WholeTempo, section: Int = 0) -> Cue {
  claim result == Cue { ..cue, tempo: result.tempo, changes: result.changes }
  claim result.tempo.units == if section == 0 { tempo * 100 } else { cue.tempo.units }
  claim result.changes.size == cue.changes.size
  claim every i, change in cue.changes {
    result.changes[i].beat == change.beat
      and result.changes[i].tempo.units
        == if change.beat == section { tempo * 100 } else { change.tempo.units }
  }

  tempo_changes.altered(cue, section, Hundredths.units(tempo * 100))
}

spec fn may_come_before(a: Ranked, b: Ranked) -> Bool {
  if a.score.must_hits != b.score.must_hits { return a.score.must_hits > b.score.must_hits }
  if a.score.hits != b.score.hits { return a.score.hits > b.score.hits }
  if a.score.average_error != b.score.average_error {
    return a.score.average_error < b.score.average_error
  }

  a.tempo <= b.tempo
}

// Tries each whole tempo in the cue's range for one section, with the rest of the cue as it is, and
// gives the best first.
pub fn rank(rate: FrameRate, cue: Cue, targets: [Target], section: Int = 0) -> List<Ranked> {
  claim result.size == cue.fastest - cue.slowest + 1
  claim every tempo in cue.slowest..=cue.fastest { result.any(row => row.tempo == tempo) }
  claim every row in result {
    row.score == score(rate, at_tempo(cue, row.tempo, section), targets)
  }

  claim every i in 1..result.size { may_come_before(result[i - 1], result[i]) }

  var rows = List<Ranked>()
  for tempo in cue.slowest..=cue.fastest {
    rows.push(Ranked { tempo, score: score(rate, at_tempo(cue, tempo, section), targets) })
  }

  rows.sort_by(
    row => (-row.score.must_hits, -row.score.hits, row.score.average_error.units, row.tempo)
  )
  rows
}
