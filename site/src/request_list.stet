// The requests to take someone off a film, which all three see while they wait.
import widgets/dialog
import ../../share/parts { Part }
import ../../src/films { Holder, ShownFilm, ShownRequest }
import ../../src/requests { RequestId }
import ./person { Address, Name }

pub view RequestList(film: ShownFilm) {
  for entry in film.crew key entry.part {
    :held(holder) = entry.filling else continue
    request = holder.request else continue
    at = RequestId { film_id: film.id, person_id: holder.id, id: request.id }
    <RequestRow key={request.id} at={at} part={entry.part} holder={holder} request={request}/>
  }
}

view RequestRow(at: RequestId, part: Part, holder: Holder, request: ShownRequest) {
  fn agree() {
    if await dialog.confirm(
      "Take {holder.person.name}, the {part.name}, off the film?",
      "They'll no longer see it. Their {part.work} will stay, for the next {part.name}.",
      accept: "Take off",
      is_destructive: true,
    ) {
      await Server.requests.agree(at)
    }
  }

  <div class="request card row" role="status">
    <div>
      <p>
        <Name person={request.asker}/> " (" <Address person={request.asker}/>
        ") has asked to take "
        <Name person={holder.person}/> " (" <Address person={holder.person}/>
        ") off the film."
      </p>
      <small>
        match request.my_side {
          :asker => "That only happens if the third person agrees."
          :subject => "That only happens if the third person agrees. You can go on working."
          :third => "That only happens if you agree."
        }
      </small>
    </div>
    match request.my_side {
      :asker => <button
        aria-label="Withdraw the request about the {part.name}"
        on.click={await Server.requests.withdraw(at)}
      >
        "Withdraw"
      </button>
      :subject => {}
      :third => {
        <button
          class="ghost"
          aria-label="Decline to remove the {part.name}"
          on.click={await Server.requests.decline(at)}
        >
          "Decline"
        </button>
        <button aria-label="Agree to remove the {part.name}" on.click={await agree()}>
          "Agree"
        </button>
      }
    }
  </div>
}
