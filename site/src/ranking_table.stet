// The whole-number tempos in the composer's range, best first.
import fields
import extra/data_table
import extra/data_table { Query }
import ../../share/beats { Cue, Hundredths, tempo_text, WholeTempo }
import ../../share/plan { Plan }
import ../../share/ranking
import ../../share/ranking { Ranked }

data Row { place: Int, tempo: WholeTempo, must_hits: Int, hits: Int, average_error: Hundredths }

Row is fields.Fields

const page_size = 10

// The section that was picked, unless its change has been removed since.
pub fn section_in(cue: Cue, picked: Int) -> Int {
  if cue.change_at(picked) is none { 0 } else { picked }
}

// `section` is the beat that it begins on. The row of its own tempo stands out.
pub view RankingTable(
  plan: Plan,
  cue: Cue,
  section: Int,
  on.pick_section: Int,
  on.try_tempo: WholeTempo,
) {
  var query = Query { page_size }
  live targets = plan.targets()
  live must_hits = @targets.count(target => target.is_must_hit)

  // The section's own tempo makes no difference to its rows, so typing it doesn't rank them again.
  live rest_of_cue = ranking.at_tempo(cue, cue.slowest, section)
  live rows = numbered(ranking.rank(plan.rate, @rest_of_cue, @targets, section))
  live own = @rows.first_where(row => row.tempo * 100 == cue.tempo_after(section).units)
  live columns = [
    data_table.column("place", "#"),
    data_table.column("tempo", "BPM"),
    data_table.column("must_hits", "Must-hits"),
    data_table.column("hits", "Hits"),
    data_table.column("average_error", "Error"),
  ].filter(column => @must_hits > 0 or column.field != "must_hits")
  live table =
    data_table.table(@rows, row => "{row.tempo}", @columns, @query, on.query: @query = value)

  if not cue.changes.is_empty() and not @targets.is_empty() {
    <label>
      "Section to rank"
      <select value={section} on.change={on.pick_section(value)}>
        for i, beat in cue.section_starts() key beat {
          <option value={beat}>
            "{i + 1}. From {cue.place_text(beat)}, at {tempo_text(cue.tempo_after(beat))} BPM"
          </option>
        }
      </select>
    </label>
  }
  <hgroup>
    <h3>"Tempos from {cue.slowest} to {cue.fastest}, best first"</h3>
    if not @targets.is_empty() {
      <small>"{standing(@own, @rows.size, cue)}Press a tempo to try it."</small>
    }
  </hgroup>
  if @targets.is_empty() {
    <p class="muted">"They'll be ranked once there's a moment in the cut."</p>
    return
  }
  <data_table.Table table={@table} label="Tempos" class="ranking" cards={false}>
    view cell(row, field) {
      match field {
        "place" => <span class="muted">"{row.place}"</span>
        "tempo" => <button
          class="small tempo"
          aria-label="Try {row.tempo}"
          aria-pressed={row.tempo == @own?.tempo}
          on.click={on.try_tempo(row.tempo)}
        >
          "{row.tempo}"
        </button>
        "must_hits" => <span class="must-count">"{row.must_hits} of {@must_hits}"</span>
        "hits" => <HitBar hits={row.hits} out_of={@targets.size}/>
        else => <span class="error">
          if row.hits > 0 { "{row.average_error}" } else { "–" }
        </span>
      }
    }
  </data_table.Table>
  if @table.page_count > 1 { <data_table.Footer table={@table}/> }
  <small>
    if not cue.changes.is_empty() {
      "Each row scores the whole scene, with only this section's tempo replaced. "
    }
    "Error is the hits' average distance from the beat, in frames."
  </small>
}

fn numbered(ranked: [Ranked]) -> List<Row> {
  List.filled_by(ranked.size, i => {
    ranking.Score { must_hits, hits, average_error } = ranked[i].score
    Row { place: i + 1, tempo: ranked[i].tempo, must_hits, hits, average_error }
  })
}

// Says nothing of a tempo that isn't whole, or is out of the range.
fn standing(row: Row?, out_of: Int, cue: Cue) -> Text {
  own = row else return ""
  scope = if cue.changes.is_empty() { "" } else { " for this section" }
  "{own.tempo} BPM is number {own.place} of {out_of}{scope}. "
}

view HitBar(hits: Int, out_of: Int) {
  <span class="hit-bar">
    <span class="bar"><i style.width="{hits * 100 / max(out_of, 1)}%"></i></span>
    <span class="hit-count">"{hits} of {out_of}"</span>
  </span>
}
