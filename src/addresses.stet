// A copy of the address of everyone who is or was on a film. A query that reads the accounts is
// only run every two seconds, where one that reads just the State follows each change at once.
import server/members { Members }
import server/rules
import ./state { database, State }

pub fn note(edit db: State, everyone: Members, user_id: Str) {
  db.addresses.put(user_id, state.address_of(everyone, user_id))
}

// The copy isn't saved, so each start makes it afresh.
pub fn load() {
  database.change(rules.no_caller(), (db, tx) => {
    tx.allow_when_full()
    spec before = db.addresses
    for (_, user_id) in db.seats.all().keys() {
      invariant every id: Text {
        db.addresses.row(id) == before.row(id)
          or db.addresses.row(id) == state.address_of(tx.members, id)
      }

      note(edit db, tx.members, user_id)
    }
  })
}
