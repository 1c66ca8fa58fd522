import server/scenarios { kill, set_disk_fault, start }
import ./invitations { team }
import ./leaving { holder }
import ./main { play }

with scenarios

test "the addresses are back after a restart, even on a full disk" {
  play(() => {
    crew = team()
    kill()
    set_disk_fault(:full, optional: true)
    start([])
    expect holder(crew.director, crew.film_id, :composer).person.address == "cora@example.com"
  })
}
