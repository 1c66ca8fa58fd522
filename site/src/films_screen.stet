// The first screen, which lists someone's films and invitations.
import icons { Icon }
import router
import widgets/dialog
import ../../share/frames { FrameRate }
import ../../share/parts { Part }
import ../../share/words { Title }
import ../../src/films { ShownFilm }
import ../../src/invitations { Offer }
import ./layout { Empty, Field, Shell }
import ./part_badge { MyPart }
import ./saving { CancelButton, form_saves, StillSaving }

view FilmsScreen() at "/" in Shell {
  live my_films = await Server.films.mine()
  live offers = await Server.invitations.mine()
  var is_starting = false

  <title>"Your films"</title>
  <main class="flow">
    <header>
      <h1>"Your films"</h1>
      <button class="primary" on.click={@is_starting = true}>
        <Icon name={icons.plus}/>
        "Start a film"
      </button>
    </header>
    for offer in @offers { <OfferRow offer={offer}/> }
    if @my_films.is_empty() and @offers.is_empty() {
      <Empty title="No films yet">
        "Start one and invite the other two, or ask them to invite the address that you signed in with."
      </Empty>
    }
    <ul class="films">
      for film in @my_films { <FilmCard film={film}/> }
    </ul>
    if @is_starting { <StartFilm on.close={@is_starting = false}/> }
  </main>
}

view OfferRow(offer: Offer) {
  <div class="offer card row part-{offer.part.name}">
    <p>
      "{offer.sender} has asked you to be the {offer.part.name} of "
      <strong>{offer.title}</strong> "."
    </p>
    <button class="ghost end" on.click={await Server.invitations.decline(offer.film_id, offer.id)}>
      "Decline"
    </button>
    <button
      on.click={
        await Server.invitations.accept(offer.film_id, offer.id)
        router.push("/films/{offer.film_id}")
      }
    >
      "Accept"
    </button>
  </div>
}

view FilmCard(film: ShownFilm) {
  <li>
    <a class="card" href="/films/{film.id}" aria-label={film.title}>
      <h2>{film.title}</h2>
      <dl>
        for entry in film.crew key entry.part {
          <dt>{entry.part.title}</dt>
          match entry.filling {
            :held(holder) => <dd>{holder.person.name}</dd>
            :invited(_) => <dd class="muted">"Invited"</dd>
            :open => <dd class="muted">"Nobody yet"</dd>
          }
        }
      </dl>
      <MyPart part={film.my_part}/>
    </a>
  </li>
}

view StartFilm(on.close) {
  live saves = form_saves()

  fn start(title: Title, rate: FrameRate, part: Part) {
    await @saves.send(() => {
      id = await Server.films.start(title, rate, part)
      router.push("/films/{id}")
    })
  }

  <dialog.AlertDialog aria-label="New film" on.close={on.close()}>
    <form on.submit={await start(form)}>
      <h2>"New film"</h2>
      <Field label="Title" name="title" required autofocus autocomplete="off"/>
      <label>
        "Your part"
        <select name="part">
          for part in Part.all {
            <option value={part.name}>"{part.title}, in charge of the {part.work}"</option>
          }
        </select>
      </label>
      <label>
        "Frame rate"
        <select name="rate" value="fps_24" aria-label="Frame rate">
          for rate in FrameRate.all {
            <option value={rate.name}>"{rate.label} frames a second"</option>
          }
        </select>
        <small>"Everything is counted in this, so it can't be changed later."</small>
      </label>
      <StillSaving saves={@saves}/>
      <footer>
        <CancelButton saves={@saves} on.click={on.close()}/>
        <button class="primary">"Start"</button>
      </footer>
    </form>
  </dialog.AlertDialog>
}
