// The scene drawn against time, with a lane for each person's part.
import icons { Icon }
import widgets/range_slider
import ../../share/beats { Cue, tempo_text }
import ../../share/frames { FrameRate }
import ../../share/grid { Grid }
import ../../share/plan { Plan }
import ../../share/shots
import ../../share/shots { Shot }
import ./click_track
import ./hit_list { MustHit }
import ./readings { Reading }
import ./viewport
import ./viewport { LabelPlace, Viewport, zoom_steps }

// `length` may be more than the plan's, so that trying a trim doesn't rescale the picture.
pub view Timeline(
  plan: Plan,
  readings: List<Reading>,
  length: Int,
  is_trial: Bool = false,
  can_mark: Bool = false,
  on.pick: Int,
) {
  var zoom = range_slider.Range { low: 0, high: zoom_steps }
  var pointed: Int? = none
  live last_frame = if length > 0 { length } else { 10 * plan.rate.base() }
  live shown = viewport.zoomed(min(0, plan.cue?.start else 0), @last_frame, @zoom.low, @zoom.high)
  live has_tempo_lane =
    plan.cue is some(cue) and (not cue.changes.is_empty() or cue.last_beat is not none)

  <figure class="timeline dark" class.trial={is_trial} aria-label="Timeline">
    <div class="scroller">
      <div class="lanes" class.with-tempos={@has_tempo_lane}>
        <div class="lane-names" aria-hidden="true">
          <span class="part-director">"Moments"</span>
          <span class="part-editor">"Shots"</span>
          <span class="part-composer">"Beats"</span>
          if @has_tempo_lane { <span class="part-composer">"Tempo"</span> }
        </div>
        <div
          class="tracks"
          role="presentation"
          on.pointermove={@pointed = @shown.frame_at(event.x / event.width)}
          class.markable={can_mark}
          on.click={if can_mark { on.pick(@shown.frame_at(event.x / event.width)) }}
          on.pointerleave={@pointed = none}
        >
          <Ruler rate={plan.rate} shown={@shown}/>
          if plan.length() > 0 {
            <ShotLane cut={plan.shots} shown={@shown}/>
          } else {
            <p class="shot-lane vacant">"No shots in the cut"</p>
          }
          if plan.cue is some(cue) {
            <BeatLane rate={plan.rate} cue={cue} shown={@shown}/>
            if @has_tempo_lane { <TempoLane rate={plan.rate} cue={cue} shown={@shown}/> }
          } else {
            <p class="beat-lane vacant">"No music yet"</p>
          }
          <MomentLabels readings={readings} shown={@shown}/>
          <Playhead shown={@shown}/>
          if @pointed is some(frame) { <i class="cursor" style.left="{@shown.x(F64(frame))}%"></i> }
        </div>
      </div>
    </div>
    <figcaption>
      <PlayButton plan={plan} shown={@shown}/>
      <p class="readout">
        if @pointed is some(frame) {
          {describe_frame(plan, frame)}
        } else if can_mark {
          "Click a frame to mark a moment there."
        }
      </p>
      if is_trial {
        <span class="badge warning">"Trying a change that isn't saved"</span>
      }
      <div class="zoom">
        <span>"Zoom"</span>
        <range_slider.Slider
          aria-label="Zoom"
          low_label="Show from"
          high_label="Show to"
          max={zoom_steps}
          value={edit @zoom}
        />
      </div>
    </figcaption>
  </figure>
}

// Plays what's in view, and starts over if that or the plan changes.
view PlayButton(plan: Plan, shown: Viewport) {
  var is_playing = false

  task playing {
    run while @is_playing
    restart on plan, shown

    await click_track.play(plan, shown)
    @is_playing = false
  }

  <button
    class="small play"
    data-tip="A click for each beat, and a thud for each moment"
    on.click={@is_playing = not @is_playing}
  >
    if @is_playing { <Icon name={icons.square}/> "Stop" } else { <Icon name={icons.play}/> "Play" }
  </button>
}

// This is a view of its own, since it's drawn again at every frame.
view Playhead(shown: Viewport) {
  if click_track.playhead is some(frame) { <i class="playhead" style.left="{shown.x(frame)}%"></i> }
}

fn describe_frame(plan: Plan, frame: Int) -> Text {
  time = plan.rate.timecode(frame)
  picture = shots.picture_at(plan.shots, frame) else return time
  shot = plan.shot(picture.shot_id) else panic("the picture is from one of the plan's shots")
  "{time} · {shot.footage.name}, frame {shot.number_of(picture.original_frame)}"
}

view Ruler(rate: FrameRate, shown: Viewport) {
  <div class="ruler">
    // A label that began any later would be cut off.
    for frame in shown.ticks(rate) if shown.x(F64(frame)) < 90.0 key frame {
      <span style.left="{shown.x(F64(frame))}%">{rate.timecode(frame)}</span>
    }
  </div>
}

view ShotLane(cut: List<Shot>, shown: Viewport) {
  <div class="shot-lane">
    for i, shot in cut if not shot.is_dropped {
      start = shots.total_length(cut[..i])
      (from, to) = (max(start, shown.first), min(start + shot.kept(), shown.last()))
      if from >= to { continue }
      <div
        class="clip"
        class.trimmed-head={shot.footage.head > 0 and from == start}
        class.trimmed-tail={shot.footage.tail > 0 and to == start + shot.kept()}
        style.left="{shown.x(F64(from))}%"
        style.width="{shown.width(F64(to - from))}%"
      >
        <strong>{shot.footage.name}</strong>
        <span>"{shot.kept()}"</span>
      </div>
    }
  </div>
}

// With more beats than this in view they'd blur together, so only bars are drawn.
const most_beats = 240

view BeatLane(rate: FrameRate, cue: Cue, shown: Viewport) {
  live is_crowded = shown.beat_count(rate, cue) > F64(most_beats)
  live stride = if @is_crowded { shown.bar_stride(rate, cue, most_beats) } else { 1 }
  live numbered = shown.bar_stride(rate, cue, 30)

  <div class="beat-lane">
    for beat in shown.beats(rate, cue, @stride) {
      <div
        class="pulse"
        class.downbeat={beat.index % cue.beats_per_bar == 0}
        style.left="{shown.x(beat.frame)}%"
        style.width="{shown.width(F64(2 * cue.tolerance))}%"
      >
        if beat.index % @numbered == 0 { <span>"{cue.bar_and_beat(beat.index).0}"</span> }
      </div>
    }
  </div>
}

data TempoMark { key beat: Int, label: Text, tip: Text }

fn tempo_marks(cue: Cue) -> List<TempoMark> {
  var marks = cue.section_starts().map(beat => {
    label = tempo_text(cue.tempo_after(beat))
    TempoMark { beat, label, tip: "{label} BPM from {cue.place_text(beat)}" }
  })

  if cue.last_beat is some(beat) {
    // No tempo spaces anything in music of one beat.
    if beat == 0 { marks.clear() }
    marks.push(TempoMark { beat, label: "End", tip: "The music ends at {cue.place_text(beat)}" })
  }

  marks
}

const tempo_rows = 3

// Neighbors take turns in the rows, and each label stops short of the next one in its row.
view TempoLane(rate: FrameRate, cue: Cue, shown: Viewport) {
  live grid = Grid(rate, cue)
  live in_view = tempo_marks(cue).filter(mark => 0.0 <= shown.x(@grid.frame_of(mark.beat)) <= 100.0)
  live xs = @in_view.map(mark => shown.x(@grid.frame_of(mark.beat)))

  <div class="tempo-lane">
    for i, mark in @in_view {
      <i class="tempo-stem tempo-row-{i % tempo_rows}" style.left="{@xs[i]}%"></i>
      <span
        class="tempo-mark tempo-row-{i % tempo_rows}"
        style.left="{@xs[i]}%"
        style.max-width="{(@xs.get(i + tempo_rows) else 200.0) - @xs[i]}%"
        data-tip={mark.tip}
      >
        {mark.label}
      </span>
    }
  </div>
}

view MomentLabels(readings: List<Reading>, shown: Viewport) {
  live in_view = readings.filter(reading => shown.first <= reading.drawn_at <= shown.last())
  live places = viewport.label_places(@in_view.map(reading => shown.x(F64(reading.drawn_at))))

  for i, reading in @in_view { <MomentLabel reading={reading} place={@places[i]}/> }
}

view MomentLabel(reading: Reading, place: LabelPlace) {
  <i class="stem row-{place.row} verdict-{reading.verdict.name}" style.left="{place.x}%"></i>
  <div
    class="pinned-label row-{place.row} verdict-{reading.verdict.name}"
    class.points-left={place.points_left}
    style.left="{place.x}%"
    style.max-width="{place.room}%"
    data-tip="{reading.label}: {reading.verdict.label}"
  >
    <span class="pin">"{reading.number}"</span>
    <span class="label-text">
      {reading.label}
      if reading.is_must_hit { <MustHit/> }
    </span>
  </div>
}
