// One film, with its scenes and its crew.
import ../../src/films
import ../../src/scenes
import ./crew { CrewCards }
import ./layout { Shell }
import ./part_badge { MyPart }
import ./request_list { RequestList }
import ./scene_list { SceneList }

view FilmScreen(film_id: Text) at "/films/{film_id}" in Shell {
  live film = await Server.films.one(film_id)
  live scene_list = await Server.scenes.list(film_id)

  <title>{@film.title}</title>
  <main class="flow">
    <header>
      <hgroup>
        <nav class="crumbs" aria-label="Breadcrumbs"><a href="/">"Films"</a></nav>
        <h1>{@film.title}</h1>
        <p>"{@film.rate.label} frames a second"</p>
      </hgroup>
      <MyPart part={@film.my_part}/>
    </header>
    <RequestList film={@film}/>
    <CrewCards film={@film}/>
    <section>
      <h2>"Scenes"</h2>
      <SceneList film_id={film_id} scenes={@scene_list}/>
    </section>
  </main>
}
