// Who has each of a film's parts, and the ways to change that.
import router
import widgets/dialog
import ../../share/parts { Part }
import ../../src/films { CrewPart, Holder, Invited, ShownFilm }
import ../../src/invitations
import ../../src/leaving
import ../../src/requests
import ./part_badge { PartIcon }
import ./person { Address }

pub view CrewCards(film: ShownFilm) {
  <ul class="crew">
    for entry in film.crew key entry.part { <CrewCard film={film} entry={entry}/> }
  </ul>
}

view CrewCard(film: ShownFilm, entry: CrewPart) {
  <li class="card part-{entry.part.name}">
    <h3>
      <PartIcon part={entry.part}/>{entry.part.title}<small>"sets the {entry.part.work}"</small>
    </h3>
    match entry.filling {
      :held(holder) => <Held film={film} part={entry.part} holder={holder}/>
      :invited(invited) => <Waiting film_id={film.id} invited={invited}/>
      :open => <InviteForm film_id={film.id} part={entry.part}/>
    }
  </li>
}

view Held(film: ShownFilm, part: Part, holder: Holder) {
  fn ask() {
    (film_id, person_id) = (copy film.id, copy holder.id)
    detail = "They'll come off once the third person agrees, and will no longer see it. "
      + "Their {part.work} will stay, for the next {part.name}."
    if await dialog.confirm(
      "Ask to take {holder.person.name}, the {part.name}, off the film?",
      detail,
      accept: "Ask",
      is_destructive: true,
    ) {
      await Server.requests.ask(film_id, person_id)
    }
  }

  <div class="row">
    <div class="person">
      <p class="holder">{holder.person.name}</p>
      <Address person={holder.person}/>
    </div>
    if part == film.my_part {
      <LeaveButton film={film}/>
    } else if holder.request is none {
      <button
        class="ghost small end"
        aria-label="Ask to remove the {part.name}"
        on.click={await ask()}
      >
        "Ask to remove"
      </button>
    }
  </div>
}

view LeaveButton(film: ShownFilm) {
  fn leave() {
    detail = "Your work will stay. You'd need a new invitation to come back."
    if await dialog.confirm("Leave {film.title}?", detail, accept: "Leave it") {
      await Server.leaving.leave(film.id)
      router.push("/")
    }
  }

  fn delete() {
    detail = "Every scene in it will be gone for good."
    if await dialog.confirm(
      "Delete {film.title}?",
      detail,
      accept: "Delete it",
      is_destructive: true,
    ) {
      await Server.leaving.delete_film(film.id)
      router.push("/")
    }
  }

  if film.crew.count(entry => entry.filling is :held(_)) > 1 {
    <button class="ghost small end" on.click={await leave()}>"Leave"</button>
  } else {
    <button class="ghost small end" on.click={await delete()}>"Delete film"</button>
  }
}

view Waiting(film_id: Str, invited: Invited) {
  <div class="row">
    <p class="holder">{invited.address}</p>
    <button
      class="ghost small end"
      aria-label="Withdraw {invited.address}"
      on.click={await Server.invitations.withdraw(film_id, invited.id)}
    >
      "Withdraw"
    </button>
  </div>
  <small>"Invited. We don't email them, so tell them to sign in here with that address."</small>
}

view InviteForm(film_id: Str, part: Part) {
  <form class="row" on.submit={await Server.invitations.send(film_id, part, form)}>
    <div>
      <input
        name="to"
        type="email"
        aria-label="{part.title}'s email"
        placeholder="Their email"
        required
        autocomplete="off"
      />
    </div>
    <button aria-label="Invite the {part.name}">"Invite"</button>
  </form>
}
