// Every moment, with how far it falls from its beat.
import icons { Icon }
import extra/data_table
import ../../share/beats
import ../../share/beats { Cue, Hundredths }
import ../../share/frames { FrameRate }
import ../../share/plan { Plan }
import ./readings { capitalized, offset_text, Reading }

pub view HitList(
  plan: Plan,
  readings: List<Reading>,
  is_mine: Bool,
  can_catch: Bool,
  on.change: Text,
  on.catch_miss: Text,
) {
  live columns = [
    data_table.column("number", "Moment"),
    data_table.column("frame", "Time"),
    data_table.column("offset", "Frames from the beat"),
    data_table.column("verdict", "Result", cell_class: "card-top"),
    data_table.actions_column("Change"),
  ].filter(column => is_mine or not column.is_actions)
  live table = data_table.table(readings, reading => reading.id, @columns)

  <data_table.Table table={@table} label="Moments" class="hit-list">
    view cell(reading, field) {
      match field {
        "number" => <Name reading={reading}/>
        "frame" => <Time plan={plan} reading={reading}/>
        "offset" => <Offset plan={plan} reading={reading}/>
        "actions" => <button
          class="ghost icon small"
          aria-label="Change {reading.label}"
          on.click={on.change(reading.id)}
        >
          <Icon name={icons.pencil}/>
        </button>
        else => <div class="result">
          <span class="badge verdict verdict-{reading.verdict.name}">{reading.verdict.label}</span>
          if can_catch and reading.verdict is :miss | :lost {
            <button
              class="small"
              aria-label="Catch {reading.label}"
              on.click={on.catch_miss(reading.id)}
            >
              "Catch"
            </button>
          }
        </div>
      }
    }
  </data_table.Table>
  if @table.page_count > 1 { <data_table.Footer table={@table}/> }
}

view Name(reading: Reading) {
  <div class="moment verdict-{reading.verdict.name}">
    <span class="pin">"{reading.number}"</span>
    <div>
      <strong>
        <span class="moment-label">{reading.label}</span>
        if reading.is_must_hit { <MustHit/> }
      </strong>
      <small class="place">"{reading.shot}, frame {reading.shot_frame}"</small>
    </div>
  </div>
}

pub view MustHit() {
  <span class="must-hit" role="img" aria-label="Must hit" data-tip="Must hit">
    <Icon name={icons.star}/>
  </span>
}

view Time(plan: Plan, reading: Reading) {
  if reading.frame is some(frame) {
    <div class="two-lines">
      <span class="timecode">{plan.rate.timecode(frame)}</span>
      <small class="scene-frame">"Frame {frame}"</small>
    </div>
  } else {
    <span class="muted">"Not in the cut"</span>
  }
}

view Offset(plan: Plan, reading: Reading) {
  if (plan.cue, reading.beat, reading.offset) is (some(cue), some(beat), some(offset)) {
    <div class="landing verdict-{reading.verdict.name}">
      <Gauge rate={plan.rate} cue={cue} beat={beat} offset={offset}/>
      <div class="two-lines">
        <span class="offset">{offset_text(offset)}</span>
        <small class="beat">{capitalized(cue.place_text(beat))}</small>
      </div>
    </div>
  } else {
    <span class="muted">"Not scored"</span>
  }
}

// The beat is in the middle, the band is the tolerance, and each end is half a beat away, at the
// tempo on the moment's side of it.
view Gauge(rate: FrameRate, cue: Cue, beat: Int, offset: Hundredths) {
  live tempo = cue.tempo_after(if offset < 0 { beat - 1 } else { beat })
  live per_frame = 100.0 / beats.frames_per_beat(rate, @tempo)
  live band = min(F64(cue.tolerance) * @per_frame, 50.0)
  live dot = (F64(offset.units) / 100.0 * @per_frame).clamp(-50.0, 50.0)

  <svg class="gauge" viewBox="-56 0 112 20" aria-hidden="true">
    <line x1="-50" x2="50" y1="10" y2="10"/>
    <rect x={-@band} width={2.0 * @band} y="3" height="14" rx="3"/>
    <line class="center" y2="20"/>
    <circle cx={@dot} cy="10" r="5"/>
  </svg>
}
