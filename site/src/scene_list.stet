// A film's scenes, each with how its music is doing.
import calls { Edit }
import editing { Draft }
import icons { Icon }
import router
import widgets/dialog
import widgets/menus
import ../../share/plan { Plan }
import ../../share/ranking
import ../../share/words { Title }
import ../../src/scenes { SceneId, ShownScene }
import ./layout { Empty, Field }
import ./readings { read_marks, tempos_text }
import ./saving { CancelButton, form_saves, StillSaving }

pub view SceneList(film_id: Text, scenes: List<ShownScene>) {
  live current = scenes.filter(scene => not scene.is_aside)
  live aside = scenes.filter(scene => scene.is_aside)

  <form
    class="row add-scene"
    on.submit={
      id = await Server.scenes.add(film_id, form)
      form.reset()
      router.push("/films/{film_id}/scenes/{id}")
    }
  >
    <div>
      <input
        name="title"
        aria-label="New scene"
        placeholder="Name a new scene"
        required
        autocomplete="off"
      />
    </div>
    <button class="primary">"Add scene"</button>
  </form>
  if @current.is_empty() {
    <Empty title="No scenes yet">"Add one for each stretch of the film that needs music."</Empty>
  }
  <ul class="list scenes">
    for scene in @current { <SceneRow film_id={film_id} scene={scene}/> }
  </ul>
  if not @aside.is_empty() {
    <details>
      <summary>"Set aside ({@aside.size})"</summary>
      <ul class="list">
        for scene in @aside { <SceneRow film_id={film_id} scene={scene}/> }
      </ul>
    </details>
  }
}

view SceneRow(film_id: Text, scene: ShownScene) {
  live at = SceneId { film_id, scene_id: scene.id }
  live readings = read_marks(scene.plan, scene.losses.map(loss => loss.mark_id))
  var is_renaming = false

  <li>
    <div class="about">
      <a href="/films/{film_id}/scenes/{scene.id}">{scene.title}</a>
      <small>{progress(scene.plan)}</small>
    </div>
    if not scene.losses.is_empty() {
      <span class="badge danger">"{scene.losses.size.with_noun("hit", "hits")} lost"</span>
    }
    <span class="dots wide-only" aria-hidden="true">
      for reading in @readings { <i class="verdict-{reading.verdict.name}"></i> }
    </span>
    <menus.Menu class="ghost icon" aria-label="More for {scene.title}">
      view label() { <Icon name={icons.ellipsis}/> }
      <menus.MenuItem on.click={@is_renaming = true}>"Rename"</menus.MenuItem>
      <menus.MenuItem on.click={await Server.scenes.set_aside(@at, not scene.is_aside)}>
        if scene.is_aside { "Bring back" } else { "Set aside" }
      </menus.MenuItem>
    </menus.Menu>
    if @is_renaming {
      <Rename at={@at} title={scene.title} on.close={@is_renaming = false}/>
    }
  </li>
}

// Says how well the music fits, or else whose turn it is.
fn progress(plan: Plan) -> Text {
  if plan.shots.is_empty() { return "Waiting for the editor's shots" }
  length = plan.rate.timecode(plan.length())
  if plan.marks.is_empty() { return "{length} · Waiting for the director's moments" }
  cue = plan.cue else return "{length} · Waiting for the composer's music"
  hits = ranking.score(plan.rate, cue, plan.targets()).hits
  "{length} · {hits} of {plan.targets().size} hit at {tempos_text(cue)}"
}

view Rename(at: SceneId, title: Title, on.close) {
  var draft = Draft.of(title)
  live saves = form_saves()

  fn save(change: Edit<Title>) {
    await @saves.send(() => await Server.scenes.rename(at, change))
  }

  <dialog.AlertDialog aria-label="Rename scene" on.close={on.close()}>
    <form
      edits={edit @draft}
      key={at.scene_id}
      on.submit={
        await save(form)
        on.close()
      }
    >
      <Field label="Scene's name" value={edit @draft} required autofocus/>
      <StillSaving saves={@saves}/>
      <footer>
        <CancelButton saves={@saves} on.click={on.close()}/>
        <button class="primary">"Save"</button>
      </footer>
    </form>
  </dialog.AlertDialog>
}
