// One scene, where all three work. Each sees the whole plan, and gets the controls for their part.
import ../../src/films
import ../../src/scenes { SceneId }
import ./hit_list { HitList }
import ./layout { Empty, Shell }
import ./part_badge { MyPart }
import ./readings { read_marks }
import ./scoreboard { Scoreboard }
import ./timeline { Timeline }

view SceneScreen(film_id: Text, scene_id: Text) at "/films/{film_id}/scenes/{scene_id}" in Shell {
  live film = await Server.films.one(film_id)
  live scene = await Server.scenes.one(SceneId { film_id, scene_id })
  live plan = @scene.plan
  live readings = read_marks(@plan, @scene.losses.map(loss => loss.mark_id))

  <title>"{@scene.title} · {@film.title}"</title>
  <main class="scene">
    <header>
      <div class="heading">
        <nav class="crumbs" aria-label="Breadcrumbs">
          <a href="/">"Films"</a>
          "/"
          <a href="/films/{film_id}">{@film.title}</a>
        </nav>
        <div class="row"><h1>{@scene.title}</h1><MyPart part={@film.my_part}/></div>
      </div>
      <Scoreboard plan={@plan}/>
    </header>
    if not @plan.shots.is_empty() {
      <Timeline plan={@plan} readings={@readings} length={@plan.length()}/>
    }
    <div class="desk">
      <section class="stack">
        <h2>"Moments"</h2>
        if @readings.is_empty() {
          <Empty title="No moments yet">"The director marks what the music should hit."</Empty>
        } else {
          <HitList plan={@plan} readings={@readings}/>
        }
      </section>
    </div>
  </main>
}
