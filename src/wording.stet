// What a line of history says that a save did. It follows the person's name, as in "Eve added 3
// shots". A save that did several things lists each of these deeds, with semicolons between them.
import ../share/beats { BeatCount, Cue, tempo_text }
import ../share/frames { frames_text }
import ../share/plan { Plan, Spotting }
import ../share/shots { Footage, Shot }

// A deed is none if the save didn't do it.
fn line_of(deeds: [Text?]) -> Text { deeds.filter_map(deed => deed).join("; ") }

fn renaming(was: Str, now: Str) -> Text? {
  if now == was { none } else { "renamed “{was}” to “{now}”" }
}

// This is for a shot or a moment.
pub fn deleted(name: Str) -> Text { "deleted “{name}”" }

// ## The shots

pub fn shots_added(added: [Footage]) -> Text {
  if added is [only] { "added “{only.name}”" } else { "added {added.size} shots" }
}

pub fn shot_moved(name: Str) -> Text { "moved “{name}”" }

pub fn shot_dropped_or_put_back(shot: Shot) -> Text {
  "{if shot.is_dropped { "dropped" } else { "put back" }} “{shot.footage.name}”"
}

pub fn shot_changed(was: Shot, now: Shot) -> Text {
  (before, after, added) = (was.footage, now.footage, now.added - was.added)
  line_of([
    addition(after, added),
    frames_in_cut(before, after, added),
    full_length(before, after, added),
    trims(before, after, added),
    renaming(before.name, after.name),
  ])
}

fn addition(now: Footage, added: Int) -> Text? {
  if added > 0 { "added {frames_text(added)} to the start of “{now.name}”" } else { none }
}

// What became of the frames in the cut, besides those that were added. The length in between was
// never saved, so after an addition there's no "from".
fn frames_in_cut(was: Footage, now: Footage, added: Int) -> Text? {
  from = if added == 0 { "from {was.kept().with_commas()} " } else { "" }
  lengths = "{from}to {frames_text(now.kept())}"
  if now.kept() < was.kept() + added { return "trimmed “{now.name}” {lengths}" }
  if now.kept() > was.kept() + added { return "lengthened “{now.name}” {lengths}" }
  if now.head == was.head { return none }
  "slipped “{now.name}” to begin at its frame {now.head.with_commas()}"
}

// An addition makes the full length that much greater, which goes without saying.
fn full_length(was: Footage, now: Footage, added: Int) -> Text? {
  if now.length == was.length + added { return none }
  length = frames_text(now.length)
  if now.length == was.length { return "kept the full length of “{now.name}” at {length}" }
  "changed the full length of “{now.name}” from {was.length.with_commas()} to {length}"
}

// The usual save changes no frames but by Trim from end, and `frames_in_cut` says all of that.
fn trims(was: Footage, now: Footage, added: Int) -> Text? {
  if added == 0 and now.length == was.length and now.head == was.head { return none }
  var ends = List<Text>()
  if now.head != was.head { ends.push("{now.head.with_commas()} off the start") }
  if now.tail != was.tail { ends.push("{now.tail.with_commas()} off the end") }
  if ends.is_empty() { none } else { "left {ends.join(" and ")}" }
}

// ## The moments

pub fn moment_marked(label: Str) -> Text { "marked “{label}”" }

pub fn moment_changed(plan: Plan, was: Spotting, now: Spotting) -> Text {
  line_of([new_place(plan, was, now), renaming(was.label, now.label), must_hit(was, now)])
}

fn new_place(plan: Plan, was: Spotting, now: Spotting) -> Text? {
  if now.is_same_place(was) { return none }
  shot = plan.shot(now.shot_id) else panic("a moment is only moved into the cut")
  "moved “{now.label}” to frame {shot.number_of(now.original_frame)} of “{shot.footage.name}”"
}

fn must_hit(was: Spotting, now: Spotting) -> Text? {
  if now.is_must_hit == was.is_must_hit { return none }
  "made “{now.label}” {if now.is_must_hit { "a must-hit" } else { "no longer a must-hit" }}"
}

// ## The music

// A scene's first music always gives its timing, and otherwise how it differs from the default.
pub fn music_changed(was: Cue?, now: Cue) -> Text {
  before: Cue = was else Cue {}
  var deeds: List<Text?> = [timing(was, now), meter(before, now), ranked_range(before, now)]
  for beat in beats_with_changes(before, now) { deeds.push(tempo_change(before, now, beat)) }
  deeds.push(ending(before, now))
  line_of(deeds)
}

fn timing(was: Cue?, now: Cue) -> Text? {
  if (was?.start, was?.tempo, was?.tolerance) == (now.start, now.tempo, now.tolerance) {
    return none
  }

  verb = if now.changes.is_empty() { "set the music to" } else { "set the music to begin at" }
  "{verb} {tempo_text(now.tempo)} BPM from frame {now.start}, within {frames_text(now.tolerance)}"
}

fn meter(was: Cue, now: Cue) -> Text? {
  if now.beats_per_bar == was.beats_per_bar { return none }
  "set the meter to {now.beats_per_bar.with_noun("beat", "beats")} in a bar"
}

fn ranked_range(was: Cue, now: Cue) -> Text? {
  if (now.slowest, now.fastest) == (was.slowest, was.fastest) { return none }
  "set the tempos to rank from {now.slowest} to {now.fastest} BPM"
}

// These are in the music's order.
fn beats_with_changes(was: Cue, now: Cue) -> Set<BeatCount> {
  Set.of((was.changes + now.changes).map(change => change.beat).sorted())
}

// This and `ending` count the bars by the new meter.
fn tempo_change(was: Cue, now: Cue, beat: Int) -> Text? {
  place = now.place_text(beat)
  (from, to) = (tempo_text(was.tempo_after(beat)), tempo_text(now.tempo_after(beat)))
  if was.change_at(beat) is none { return "added a change to {to} BPM at {place}" }
  if now.change_at(beat) is none { return "removed the change to {from} BPM at {place}" }
  if from == to { none } else { "altered the change at {place} from {from} to {to} BPM" }
}

fn ending(was: Cue, now: Cue) -> Text? {
  match (was.last_beat, now.last_beat) {
    (none, some(to)) => "ended the music at {now.place_text(to)}"
    (some(from), none) => "removed the end at {now.place_text(from)}"
    (some(from), some(to)) if from != to =>
      "moved the end from {now.place_text(from)} to {now.place_text(to)}"
    else => none
  }
}
