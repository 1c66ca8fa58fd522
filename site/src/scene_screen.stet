// One scene, where all three work. Each sees the whole plan, and gets the controls for their part.
import ../../share/plan { lost_hits }
import ../../share/shots { Picture, picture_at }
import ../../src/films
import ../../src/scenes { SceneId }
import ./layout { Shell }
import ./moments_panel { MomentsPanel }
import ./part_badge { MyPart }
import ./readings { read_marks }
import ./scoreboard { Scoreboard }
import ./side_panel { SidePanel }
import ./timeline { Timeline }
import ./trial

view SceneScreen(film_id: Text, scene_id: Text) at "/films/{film_id}/scenes/{scene_id}" in Shell {
  live film = await Server.films.one(film_id)
  live scene = await Server.scenes.one(SceneId { film_id, scene_id })
  live at = SceneId { film_id, scene_id }
  live plan = trial.applied(trial.current, @scene.plan)
  live lost_ids =
    @scene.losses.map(loss => loss.mark_id) + lost_hits(@scene.plan, @plan).map(mark => mark.id)
  live readings = read_marks(@plan, @lost_ids)
  live is_director = @film.my_part == :director
  var marking: Picture? = none
  var catching: Text? = none

  <title>"{@scene.title} · {@film.title}"</title>
  <main class="scene">
    <header>
      <div class="heading">
        <nav class="crumbs" aria-label="Breadcrumbs">
          <a href="/">"Films"</a>
          "/"
          <a href="/films/{film_id}">{@film.title}</a>
        </nav>
        <div class="row"><h1>{@scene.title}</h1><MyPart part={@film.my_part}/></div>
      </div>
      <Scoreboard plan={@plan}/>
    </header>
    <Timeline
      plan={@plan}
      readings={@readings}
      length={max(@plan.length(), @scene.plan.length())}
      is_trial={not trial.current.is_empty()}
      can_mark={@is_director and @plan.length() > 0}
      on.pick={@marking = picture_at(@plan.shots, value)}
    />
    <div class="desk">
      <MomentsPanel
        at={@at}
        scene={@scene}
        plan={@plan}
        readings={@readings}
        is_mine={@is_director}
        can_catch={@film.my_part == :composer}
        marking={edit @marking}
        on.catch_miss={@catching = value}
      />
      <SidePanel
        at={@at}
        plan={@scene.plan}
        tried={@plan}
        my_part={@film.my_part}
        catching={edit @catching}
      />
    </div>
  </main>
}
