// The composer's catch of one miss, which the whole screen tries while this is open.
import widgets/dialog
import ../../share/beats { Cue, tempo_text }
import ../../share/catching
import ../../share/catching { Bend, Reach }
import ../../share/plan { Mark, Plan }
import ../../share/tempo_changes
import ../../share/tempo_changes { Refusal }
import ./layout { Field }
import ./trial { impact_of, ImpactList, Trying }

type Attempt<T> = worked(T) | refused(reason: Text)

// `typed` is the music that's being tried, or none if some of it is unfinished.
pub view CatchDialog(plan: Plan, typed: Cue?, mark: Mark, on.keep: Cue, on.close) {
  live tried = Plan { ..plan, cue: typed }

  <dialog.AlertDialog aria-label="Catch a moment" on.close={on.close()}>
    <h2>"Catch “{mark.spotting.label}”"</h2>
    match try_reach(@tried, mark) {
      // It starts over if someone else's change moves the beats that it's about.
      :worked((cue, frame, reach)) => <BendForm
        key={(reach, cue.beats_per_bar)}
        plan={@tried}
        cue={cue}
        frame={frame}
        reach={reach}
        on.keep={on.keep(value)}
        on.close={on.close()}
      />
      :refused(reason) => {
        <Refused reason={reason}/>
        <footer><button type="button" on.click={on.close()}>"Cancel"</button></footer>
      }
    }
  </dialog.AlertDialog>
}

fn try_reach(plan: Plan, mark: Mark) -> Attempt<(Cue, Int, Reach)> {
  cue = plan.cue else return :refused("Finish or revert what's typed in the music first.")
  frame = plan.frame_of(mark) else return :refused("It has been trimmed away.")
  reach = catching.reach(plan.rate, cue, plan.targets(), frame) catch refusal {
    return :refused(refusal.reason)
  }

  :worked((cue, frame, reach))
}

view BendForm(plan: Plan, cue: Cue, frame: Int, reach: Reach, on.keep: Cue, on.close) {
  var bar: Int? = cue.bar_and_beat(reach.usual).0
  var beat: Int? = cue.bar_and_beat(reach.usual).1
  live attempt = try_bend(plan, cue, frame, reach, @bar, @beat)

  <form data-never-store="" on.submit={if @attempt is :worked(bend) { on.keep(bend.cue) }}>
    <div class="outcome" aria-live="polite">
      match @attempt {
        :worked(bend) => {
          <Trying trial={:music(bend.cue)}/>
          <p class="bend">{describe(cue, bend)}</p>
          <ImpactList impact={impact_of(plan, Plan { ..plan, cue: bend.cue })}/>
        }
        :refused(reason) => <Refused reason={reason}/>
      }
    </div>
    <div class="fields">
      <Field label="Bend from bar" type="number" value={edit @bar}/>
      <Field label="Beat" type="number" value={edit @beat}/>
    </div>
    <small>
      "An earlier beat makes a gentler bend, back to {cue.place_text(reach.earliest)}. "
      "A catch is only tried until you save the music."
    </small>
    <footer>
      <button type="button" on.click={on.close()}>"Cancel"</button>
      <button class="primary" disabled={@attempt is :refused(_)} autofocus>"Keep trying it"</button>
    </footer>
  </form>
}

fn try_bend(
  plan: Plan,
  cue: Cue,
  frame: Int,
  reach: Reach,
  bar: Int?,
  beat: Int?,
) -> Attempt<Bend> {
  (some(in_bar), some(on_beat)) =
    (bar, beat) else return :refused("Enter the bar and the beat where the bend begins.")
  {
    from = tempo_changes.count_of(cue, in_bar, on_beat)
    picked: Int? = if from == reach.usual { none } else { from }
    :worked(catching.bend(plan.rate, cue, plan.targets(), frame, picked: picked))
  } catch Refusal(refusal) {
    :refused(refusal.reason)
  }
}

fn describe(cue: Cue, bend: Bend) -> Text {
  (bent, to) =
    ("{tempo_text(bend.tempo)} BPM from {cue.place_text(bend.from)}", cue.place_text(bend.to))
  if cue.last_beat == bend.to { return "Tries {bent} to the end, at {to}." }
  "Tries {bent}, and {tempo_text(bend.cue.tempo_after(bend.to))} from {to}."
}

view Refused(reason: Str) { <p class="alert danger refusal">{reason}</p> }
