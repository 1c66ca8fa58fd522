// The music's settings, and the tempos to choose from. Anyone can try a tempo, but only the
// composer can save one.
import calls { Edit }
import editing { Draft }
import ../../share/advice
import ../../share/beats { Cue, SceneFrame, tempo_text, TempoChange, WholeTempo }
import ../../share/frames { frames_text }
import ../../share/plan { Plan }
import ../../share/ranking
import ../../src/music
import ../../src/scenes { SceneId }
import ./catch_dialog { CatchDialog }
import ./change_list { ChangeList, PlaceDialog, Placing }
import ./layout { Empty, Field }
import ./ranking_table { RankingTable, section_in }
import ./readings { tempos_text }
import ./saving { form_saves, StillSaving }
import ./trial { impact_of, ImpactList, Trying }

// `catching` is the id of the moment that the composer has pressed Catch on.
pub view MusicPanel(at: SceneId, plan: Plan, is_mine: Bool, catching: Text?, on.stop_catching) {
  if is_mine {
    <ComposersMusic at={at} plan={plan} catching={catching} on.stop_catching={on.stop_catching()}/>
  } else if plan.cue is some(cue) {
    <OthersMusic plan={plan} cue={cue}/>
  } else {
    <Empty title="No music yet">"The composer sets where it starts, and its tempo."</Empty>
  }
}

view ComposersMusic(at: SceneId, plan: Plan, catching: Text?, on.stop_catching) {
  live saved: Cue = plan.cue else Cue {}
  var draft = Draft.of(@saved)
  var placing: Placing? = none
  live typed = @draft.value()
  live is_changed = @typed != plan.cue
  live ranked_cue = typed_so_far(@draft, @saved)
  var picked = 0
  live section = section_in(@ranked_cue, @picked)

  var has_caught = false
  live impact = impact_of(plan, Plan { ..plan, cue: @typed })

  task forget_catches {
    run while not @is_changed

    @has_caught = false
  }

  live saves = form_saves()

  // Either the save that was in doubt has turned up, or it would now be refused.
  task settle_doubt {
    restart on @saved

    @saves.forget_doubt()
  }

  fn save(change: Edit<Cue>) { await @saves.send(() => await Server.music.set(at, change)) }

  fn keep_catch(cue: Cue) {
    @draft.set(cue)
    @has_caught = true
    on.stop_catching()
  }

  fn try_tempo(whole: WholeTempo) {
    tempo = ranking.at_tempo(@ranked_cue, whole, @section).tempo_after(@section)
    if @ranked_cue.changes.find_where(change => change.beat == @section) is some(i) {
      @draft.changes[i].tempo.set(tempo)
    } else {
      @draft.tempo.set(tempo)
    }
  }

  <form
    class="workbench part-composer"
    edits={edit @draft}
    key={at.scene_id}
    on.submit={await save(form)}
  >
    <CueFields cue={edit @draft}/>
    <ChangeList cue={@ranked_cue} draft={edit @draft} on.place={@placing = value}/>
    if @is_changed and @typed is some(cue) {
      <Trying trial={:music(cue)}/>
      if @has_caught { <ImpactList impact={@impact}/> }
    }
    <BetterStart plan={plan} cue={@ranked_cue} on.pick={@draft.start.set(value)}/>
    <footer class="row">
      <button class="primary" disabled={not @is_changed}>"Save music"</button>
      if @saves.may_be_saved {
        <StillSaving saves={@saves}/>
      } else if not @is_changed {
        <small role="status">"Saved"</small>
      } else if plan.cue is not none {
        <button type="button" on.click={@draft.set(@saved)}>"Revert"</button>
      }
    </footer>
  </form>
  if catching is some(id) and plan.mark(id) is some(mark) {
    <CatchDialog
      plan={plan}
      typed={@typed}
      mark={mark}
      on.keep={keep_catch(value)}
      on.close={on.stop_catching()}
    />
  }
  if @placing is some(what) {
    <PlaceDialog placing={what} cue={@ranked_cue} draft={edit @draft} on.close={@placing = none}/>
  }
  <RankingTable
    plan={plan}
    cue={@ranked_cue}
    section={@section}
    on.pick_section={@picked = value}
    on.try_tempo={try_tempo(value)}
  />
}

// An entry that's half typed counts as it's saved, and so does a range that's backward.
fn typed_so_far(draft: Draft<Cue>, saved: Cue) -> Cue {
  range = (draft.slowest.value() else saved.slowest, draft.fastest.value() else saved.fastest)
  (slowest, fastest) = if range.0 <= range.1 { range } else { (saved.slowest, saved.fastest) }
  tempo = draft.tempo.value() else saved.tempo

  // A change that isn't saved yet keeps the tempo before it, so that its section can be ranked.
  var changes = List<TempoChange>()
  for row in draft.changes {
    beat = row.beat.value() else panic("a change's beat is only ever set whole")
    fallback = saved.change_at(beat)?.tempo else changes.last()?.tempo else tempo
    changes.push(TempoChange { beat, tempo: row.tempo.value() else fallback })
  }

  // An end that was saved on another screen may come before a change that's being tried here.
  end = draft.last_beat.value()
  is_too_early = end is some(beat) and changes.any(change => change.beat >= beat)
  Cue {
    start: draft.start.value() else saved.start,
    tempo,
    tolerance: draft.tolerance.value() else saved.tolerance,
    beats_per_bar: draft.beats_per_bar.value() else saved.beats_per_bar,
    slowest,
    fastest,
    changes,
    last_beat: if is_too_early { none } else { end },
  }
}

view CueFields(edit cue: Draft<Cue>) {
  <div class="fields cue">
    <Field label="Start frame" type="number" value={edit @cue.start} required/>
    <Field
      label={if @cue.changes.is_empty() { "Tempo (BPM)" } else { "First tempo" }}
      type="number"
      step="any"
      value={edit @cue.tempo}
      required
    />
    <div>
      <label>
        "Tolerance"
        <span class="input">
          <input aria-label="Tolerance" inputmode="numeric" value={edit @cue.tolerance} required/>
          <span>"frames"</span>
        </span>
      </label>
    </div>
    <Field label="Beats in a bar" type="number" min="1" value={edit @cue.beats_per_bar} required/>
    <Field label="Rank from" type="number" value={edit @cue.slowest} required/>
    <Field label="Rank to" type="number" value={edit @cue.fastest} required/>
  </div>
}

view BetterStart(plan: Plan, cue: Cue, on.pick: SceneFrame) {
  live targets = plan.targets()
  live found = advice.better_start(plan.rate, cue, @targets)

  // There's a line either way, so that the tempos below stay put as they're tried.
  if @found is some(better) {
    <div class="row advice">
      <button type="button" class="small" on.click={on.pick(better.start)}>
        "Start at frame {better.start}"
      </button>
      <span>{gain_text(ranking.score(plan.rate, better, @targets), @targets.size)}</span>
    </div>
  } else if not @targets.is_empty() {
    <small class="no-advice">"No start within half a beat does better."</small>
  }
}

fn gain_text(score: ranking.Score, out_of: Int) -> Text {
  hits = "to catch {score.hits} of {out_of}"
  if score.must_hits == 0 { return hits }
  "{hits}, with {score.must_hits.with_noun("must-hit", "must-hits")}"
}

view OthersMusic(plan: Plan, cue: Cue) {
  var picked = 0
  var tried_tempo: WholeTempo? = none
  live tried = if @tried_tempo is some(tempo) { ranking.at_tempo(cue, tempo, @picked) } else { cue }

  // A trial changes nothing once its tempo is the saved one, or its section has gone. It has to end
  // then, or the composer's next save would bring it back.
  task end_trial {
    run while @tried_tempo is not none and @tried == cue

    @tried_tempo = none
  }

  <p class="music-summary">
    <strong>{tempos_text(cue)}</strong>
    ", {cue.beats_per_bar} to a bar, from frame {cue.start}. A hit is within {frames_text(cue.tolerance)} of a beat."
    if not cue.changes.is_empty() {
      " It begins at {tempo_text(cue.tempo)} BPM, and has {cue.changes.size.with_noun("tempo change", "tempo changes")}."
    }
    if cue.last_beat is some(beat) { " It ends at {cue.place_text(beat)}." }
  </p>
  <RankingTable
    plan={plan}
    cue={@tried}
    section={section_in(cue, @picked)}
    on.pick_section={
      @picked = value
      @tried_tempo = none
    }
    on.try_tempo={
      @picked = section_in(cue, @picked)
      @tried_tempo = value
    }
  />
  if @tried != cue {
    <Trying trial={:music(@tried)}/>
    <div class="row">
      <small>"Only you see this. The composer chooses the tempo."</small>
      <button class="small end" on.click={@tried_tempo = none}>"Stop trying"</button>
    </div>
  }
}
