// The first screen, which lists someone's films.
import icons { Icon }
import widgets/dialog
import ../../share/frames { FrameRate }
import ../../share/parts { Part }
import ../../src/films
import ./layout { Empty, Field, Shell }

view FilmsScreen() at "/" in Shell {
  live my_films = await Server.films.mine()
  var is_starting = false

  <title>"Your films"</title>
  <main class="flow">
    <header>
      <h1>"Your films"</h1>
      <button class="primary" on.click={@is_starting = true}>
        <Icon name={icons.plus}/>
        "Start a film"
      </button>
    </header>
    if @my_films.is_empty() {
      <Empty title="No films yet">
        "Start one and invite the other two, or ask them to invite the address that you signed in with."
      </Empty>
    }
    <ul class="films">
      for film in @my_films {
        <li><h2>{film.title}</h2></li>
      }
    </ul>
    if @is_starting { <StartFilm on.close={@is_starting = false}/> }
  </main>
}

view StartFilm(on.close) {
  <dialog.Dialog aria-label="New film" on.close={on.close()}>
    <form
      on.submit={
        _ = await Server.films.start(form)
        on.close()
      }
    >
      <h2>"New film"</h2>
      <Field label="Title" name="title" required autofocus autocomplete="off"/>
      <label>
        "Your part"
        <select name="part">
          for part in Part.all {
            <option value={part.name}>"{part.title}, in charge of the {part.work}"</option>
          }
        </select>
      </label>
      <label>
        "Frame rate"
        <select name="rate" value="fps_24" aria-label="Frame rate">
          for rate in FrameRate.all {
            <option value={rate.name}>"{rate.label} frames a second"</option>
          }
        </select>
        <small>"Everything is counted in this, so it can't be changed later."</small>
      </label>
      <footer>
        <button type="button" on.click={on.close()}>"Cancel"</button>
        <button class="primary">"Start"</button>
      </footer>
    </form>
  </dialog.Dialog>
}
