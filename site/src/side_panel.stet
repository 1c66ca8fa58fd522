// The tabs beside the hit list. Each person's opens on what they work with.
import widgets/tabs
import ../../share/parts { Part }
import ../../share/plan { Plan }
import ../../src/scenes { SceneId }
import ./history_panel { HistoryPanel }
import ./music_panel { MusicPanel }
import ./shots_panel { ShotsPanel }

table Tab | label: Str {
  shots   | "Shots"
  music   | "Music"
  history | "History"
}

// `plan` is as it's saved, and `tried` has any change that's being tried. `catching` is the id of
// the moment that the composer has pressed Catch on.
pub view SidePanel(at: SceneId, plan: Plan, tried: Plan, my_part: Part, edit catching: Text?) {
  var selected: Tab = if my_part == :composer { :music } else { :shots }
  live tried_cut = Plan { ..tried, cue: plan.cue }

  // A catch goes into the music's form, and a dialog can't open in a panel that's hidden.
  task show_catch {
    restart on @catching

    if @catching is not none { @selected = :music }
  }

  <aside class="card stack" class.leads={my_part != :director}>
    <tabs.Tabs
      id="panel"
      aria-label="Panels"
      items={Tab.all}
      selected={@selected}
      on.select={@selected = value}
    >
      view label(tab) { {tab.label} }
    </tabs.Tabs>
    <tabs.Panel id="panel" class="stack">
      // Someone's own panel stays drawn behind the others, so that it keeps what they're trying.
      if @selected == :shots or my_part == :editor {
        <div class="stack" hidden={@selected != :shots}>
          <ShotsPanel at={at} plan={plan} is_mine={my_part == :editor}/>
        </div>
      }
      if @selected == :music or my_part == :composer {
        <div class="stack" hidden={@selected != :music}>
          <MusicPanel
            at={at}
            plan={@tried_cut}
            is_mine={my_part == :composer}
            catching={if @selected == :music { @catching } else { none }}
            on.stop_catching={@catching = none}
          />
        </div>
      }
      if @selected == :history { <HistoryPanel at={at}/> }
    </tabs.Panel>
  </aside>
}
