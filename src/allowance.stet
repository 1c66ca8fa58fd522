// How much each account may add to the server in a day. Anyone can join and the rows are in memory,
// so without this one person could leave no room for anyone else's work.
import bytes
import time
import ./state { State, Usage }

// In bytes. That is enough to enter a feature of 3,000 shots, and then make 13,000 trims.
const daily_allowance = 10_000_000

pub fn count(before: State, edit after: State, user_id: Str, now: Moment) {
  added = growth(before, after)
  if added <= 0 { return }
  after.usage.put(user_id, Usage {
    day: time.date(now),
    bytes: used_today(before, user_id, now) + added,
  })
}

// A change that adds nothing is always allowed, so anyone can still leave a film or delete it.
pub fn is_kept(before: State, after: State, user_id: Str, now: Moment) -> Bool {
  added = growth(before, after)
  added <= 0
    or used_today(before, user_id, now) + added
      <= used_today(after, user_id, now)
      <= daily_allowance
}

fn used_today(db: State, user_id: Str, now: Moment) -> Int {
  if db.usage.get(user_id) is some(usage) and usage.day == time.date(now) { usage.bytes } else { 0 }
}

fn growth(before: State, after: State) -> Int {
  // A new table won't compile until it's listed here. The three that are left out have at most a
  // row for each account.
  State {
    names: _,
    usage: _,
    addresses: _,
    films,
    seats,
    invitations,
    requests,
    scenes,
    cuts,
    marks,
    cues,
    history,
  } = after

  Int(
    films.total_change(before.films, row => size_of(row))
      + seats.total_change(before.seats, row => size_of(row))
      + invitations.total_change(before.invitations, row => size_of(row))
      + requests.total_change(before.requests, row => size_of(row))
      + scenes.total_change(before.scenes, row => size_of(row))
      + cuts.total_change(before.cuts, row => size_of(row))
      + marks.total_change(before.marks, row => size_of(row))
      + cues.total_change(before.cues, row => size_of(row))
      + history.total_change(before.history, row => size_of(row))
  )
}

// About what a row's key and its index entries take.
const row_overhead = 120

fn size_of<T: Owned>(row: T) -> Int {
  row_overhead + (bytes.memory_size(row) else panic("a saved row holds only plain data"))
}
