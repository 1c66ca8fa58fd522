import calls { Seen }
import server/scenarios { kill, start }
import ../share/beats { Cue }
import ../share/plan { Spotting }
import ../share/shots { Trim }
import ./main { play }
import ./moments
import ./samples { bell_scene, scored_scene }
import ./sessions {
  add_mark, add_to_start, latest, losses, mark_named, move_mark, save_mark, save_trim, set_music,
  set_tempo, shot_named, trim_shot,
}

with scenarios

test "a trim's lost and gained hits are recorded, and last through a restart" {
  play(() => {
    session = scored_scene()
    trim_shot(session, "Hall", tail: 6)
    kill()
    start([])
    change = latest(session)
    expect "{change.writer.name} {change.summary}" == "Eve trimmed “Hall” from 100 to 94 frames"
    expect change.lost == ["She looks", "Door slams"] and change.gained == ["Bulb bursts"]
    expect losses(session) == ["She looks", "Door slams"]
  })
}

test "losses add up over trims, and each ends when its hit comes back" {
  play(() => {
    session = scored_scene()
    trim_shot(session, "Door", head: 4)
    expect losses(session) == ["Door slams"]
    trim_shot(session, "Stairs", head: 1, tail: 60)
    expect losses(session) == ["Door slams", "Bulb bursts"]
    trim_shot(session, "Door", head: 1)
    expect losses(session) == ["Bulb bursts"]
  })
}

test "a loss is answered by moving or deleting its moment, or by retiming the music" {
  play(() => {
    session = scored_scene()
    trim_shot(session, "Hall", head: 5)
    (turns, looks) = (mark_named(session, "Key turns"), mark_named(session, "She looks"))
    save_mark(session, turns, Spotting { ..turns.spotting, label: "Key" })
    set_music(session, Cue { slowest: 60 })
    expect losses(session) == ["Key", "She looks", "Door slams"]

    move_mark(session, "Key", "Hall", 23)
    session.director.send(Server.moments.delete(session.at, Seen.of(looks)))
    expect losses(session) == ["Door slams"]
    set_tempo(session, 121)
    expect losses(session).is_empty()
  })
}

test "a new range to rank leaves a hit flagged, and so does making it a must-hit or undoing that" {
  play(() => {
    session = bell_scene()
    add_to_start(session, "Door", 6)
    set_music(session, Cue { slowest: 100, fastest: 130 })
    expect latest(session).summary == "set the tempos to rank from 100 to 130 BPM"
    expect losses(session) == ["Bulb"]
    saves: List<(Bool, Str)> = [
      (true, "made “Bulb” a must-hit"),
      (false, "made “Bulb” no longer a must-hit"),
    ]
    for (is_must_hit, summary) in saves {
      bulb = mark_named(session, "Bulb")
      save_mark(session, bulb, Spotting { ..bulb.spotting, is_must_hit })
      expect latest(session).summary == summary and losses(session) == ["Bulb"]
    }
  })
}

test "the director's move loses or gains its hit in the history, and flags nothing" {
  play(() => {
    session = scored_scene()
    move_mark(session, "Door slams", "Door", 26)
    expect latest(session).lost == ["Door slams"] and latest(session).gained.is_empty()
    expect losses(session).is_empty()
    move_mark(session, "Bulb bursts", "Stairs", 32)
    expect latest(session).lost.is_empty() and latest(session).gained == ["Bulb bursts"]
    move_mark(session, "Key turns", "Hall", 36)
    expect latest(session).lost.is_empty() and latest(session).gained.is_empty()
  })
}

test "a moment that's moved and renamed at once is listed by its new name" {
  play(() => {
    session = scored_scene()
    move_mark(session, "Door slams", "Door", 26, new_label: "Slam")
    expect latest(session).summary
      == "moved “Slam” to frame 26 of “Door”; renamed “Door slams” to “Slam”"
    expect latest(session).lost == ["Slam"]
    move_mark(session, "Slam", "Door", 20, new_label: "Bang")
    expect latest(session).gained == ["Bang"]
  })
}

test "marking a moment on a beat gains no hit, and deleting it loses none" {
  play(() => {
    session = scored_scene()
    add_mark(session, "Step", "Hall", 48)
    expect latest(session).summary == "marked “Step”" and latest(session).gained.is_empty()
    session.director.send(Server.moments.delete(session.at, Seen.of(mark_named(session, "Step"))))
    expect latest(session).summary == "deleted “Step”" and latest(session).lost.is_empty()
  })
}

test "moving a moment to the same frame of another shot answers its loss" {
  play(() => {
    session = scored_scene()
    trim_shot(session, "Door", head: 4)
    move_mark(session, "Door slams", "Hall", 21)
    expect latest(session).summary == "moved “Door slams” to frame 21 of “Hall”"
      and losses(session).is_empty()
  })
}

test "saving a shot as it was isn't a change" {
  play(() => {
    session = scored_scene()
    trim_shot(session, "Hall")
    expect latest(session).part == :composer
  })
}

test "the second page starts where the first one ends" {
  play(() => {
    session = scored_scene()
    for tail in 1..=21 { trim_shot(session, "Stairs", tail: tail) }
    first = session.editor.send(Server.history.page(session.at, ""))
    second = session.editor.send(Server.history.page(session.at, first.older else ""))
    expect first.newest_first[19].summary == "trimmed “Stairs” from 79 to 78 frames"
    expect second.newest_first[0].summary == "trimmed “Stairs” from 80 to 79 frames"
    expect second.older is none
  })
}

// ## Saves that change several things

test "a shot's line has its old name, and only lengths that it had" {
  play(() => {
    session = bell_scene()
    (door, stairs) = (shot_named(session, "Door"), shot_named(session, "Stairs"))
    save_trim(session, door, Trim { ..door.trim(), name: "Gate", add_to_start: 12, tail: 12 })
    expect latest(session).summary.split_text("; ").list() == [
      "added 12 frames to the start of “Gate”",
      "trimmed “Gate” to 100 frames",
      "left 12 off the end",
      "renamed “Door” to “Gate”",
    ]

    save_trim(session, stairs, Trim { ..stairs.trim(), length: 100, add_to_start: 99_900 })
    expect latest(session).summary.split_text("; ").list() == [
      "added 99,900 frames to the start of “Stairs”",
      "trimmed “Stairs” to 100,000 frames",
      "changed the full length of “Stairs” from 200 to 100,000 frames",
    ]
  })
}

test "the music's line has both a new tempo and a new meter" {
  play(() => {
    session = bell_scene()
    set_music(session, Cue { tempo: 121, beats_per_bar: 3 })
    expect latest(session).summary
      == "set the music to 121 BPM from frame 0, within 2 frames; set the meter to 3 beats in a bar"
  })
}

test "a moment's line has its new place, its old name, and that it's a must-hit" {
  play(() => {
    session = bell_scene()
    key = mark_named(session, "Key")
    latch = Spotting { ..key.spotting, label: "Latch", original_frame: 36, is_must_hit: true }
    save_mark(session, key, latch)
    expect latest(session).summary
      == "moved “Latch” to frame 36 of “Hall”; renamed “Key” to “Latch”; made “Latch” a must-hit"
  })
}

test "no two saves of a moment get the same line, which has its old name" {
  play(() => {
    session = bell_scene()
    key = mark_named(session, "Key")
    var saves: List<Spotting> = [key.spotting]
    saves += saves.map(it => Spotting { ..it, label: "Latch" })
    saves += saves.map(it => Spotting { ..it, shot_id: shot_named(session, "Door").id })
    saves += saves.map(it => Spotting { ..it, original_frame: 36 })
    saves += saves.map(it => Spotting { ..it, is_must_hit: true })
    var lines = Set<Text>()
    for saved in saves[1..] {
      save_mark(session, key, saved)
      line = latest(session).summary
      expect not lines.has(line) and line.contains("“Key”")
      lines.add(line)
      save_mark(session, Mark { ..key, spotting: saved }, key.spotting)
    }
  })
}
