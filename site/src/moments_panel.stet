// The hit list under its heading. The director also gets the controls to change it, and the
// composer can catch a miss.
import icons { Icon }
import ../../share/plan { Plan }
import ../../share/shots { Picture, picture_at }
import ../../src/scenes { SceneId, ShownScene }
import ./downloads { DownloadMenu }
import ./hit_list { HitList }
import ./layout { Empty }
import ./losses { Losses }
import ./moment_forms { EditMoment, NewMoment }
import ./readings { Reading }

// `plan` has any change that's being tried. `marking` is the frame that a new moment is for, which
// the timeline can set too.
pub view MomentsPanel(
  at: SceneId,
  scene: ShownScene,
  plan: Plan,
  readings: List<Reading>,
  is_mine: Bool,
  can_catch: Bool,
  edit marking: Picture?,
  on.catch_miss: Text,
) {
  var editing_id: Text? = none

  <section class="stack">
    <header class="row">
      <h2>"Moments"</h2>
      if not readings.is_empty() {
        <DownloadMenu title={scene.title} plan={plan} readings={readings}/>
      }
      if is_mine {
        <button
          class="primary"
          disabled={plan.length() == 0}
          on.click={@marking = picture_at(plan.shots, 0)}
        >
          <Icon name={icons.plus}/>
          "Mark a moment"
        </button>
      }
    </header>
    if not scene.losses.is_empty() { <Losses plan={scene.plan} losses={scene.losses}/> }
    if readings.is_empty() {
      <Empty title="No moments yet">{first_step(is_mine, plan.length() > 0)}</Empty>
    } else {
      <HitList
        plan={plan}
        readings={readings}
        is_mine={is_mine}
        can_catch={can_catch}
        on.change={@editing_id = value}
        on.catch_miss={on.catch_miss(value)}
      />
    }
  </section>
  if @marking is some(picture) {
    <NewMoment at={at} plan={scene.plan} picture={picture} on.close={@marking = none}/>
  }
  if @editing_id is some(id) and scene.plan.mark(id) is some(mark) {
    <EditMoment key={id} at={at} plan={scene.plan} mark={mark} on.close={@editing_id = none}/>
  }
}

table first_step(is_mine: Bool, has_shots: Bool) -> Str {
  true  | true  => "Click the timeline where the music should hit something, such as a door slamming."
  true  | false => "Once the editor has entered the shots, you can mark what the music should hit."
  false | _     => "The director marks what the music should hit, such as a door slamming."
}
