// history.tests reads lines back from the server.
import ../share/shots { Trim }
import ./samples { change }

test "a change to a shot is described by what it did" {
  hall = Shot { id: "1", footage: Footage { name: "Hall", length: 50, head: 5, tail: 5 }, added: 3 }
  was = hall.trim()
  saves: List<(Trim, Str)> = [
    (
      Trim { ..was, length: 60 },
      "lengthened “Hall” from 40 to 50 frames; changed the full length of “Hall” from 50 to 60 frames",
    ),
    (
      Trim { ..was, head: 8, tail: 2 },
      "slipped “Hall” to begin at its frame 8; left 8 off the start and 2 off the end",
    ),
    (Trim { ..was, head: 8 }, "trimmed “Hall” from 40 to 37 frames; left 8 off the start"),
    (Trim { ..was, name: "Lobby" }, "renamed “Hall” to “Lobby”"),
    (
      Trim { ..was, length: 51, tail: 6 },
      "changed the full length of “Hall” from 50 to 51 frames; left 6 off the end",
    ),
    (Trim { ..was, add_to_start: 1 }, "added 1 frame to the start of “Hall”"),
    (
      Trim { ..was, add_to_start: 6, length: 60 },
      "added 6 frames to the start of “Hall”; lengthened “Hall” to 56 frames; changed the full length of “Hall” from 50 to 66 frames",
    ),
    (
      Trim { ..was, add_to_start: 6, name: "Lobby" },
      "added 6 frames to the start of “Lobby”; renamed “Hall” to “Lobby”",
    ),
  ]

  for (trim, summary) in saves { expect shot_changed(hall, hall.with_trim(trim)) == summary }
}

// Each number stays, falls or rises by the same amount, so that they often cancel out.
fn every_save(was: Trim) -> List<Trim> {
  var saves = List<Trim>()
  for name in [copy was.name, "Lobby"] {
    for i in 0..81 {
      (length, head, tail) = (i % 3 - 1, i / 3 % 3 - 1, i / 9 % 3 - 1)
      saves.push(Trim {
        ..was,
        name,
        length: was.length + 1000 * length,
        head: was.head + 1000 * head,
        tail: was.tail + 1000 * tail,
        add_to_start: 1000 * (i / 27),
      })
    }
  }

  saves.filter(trim => trim != was)
}

test "no two saves of a shot get the same line, which has its old name and only its real lengths" {
  footage = Footage { name: "Hall", length: 9000, head: 1000, tail: 1000 }
  hall = Shot { id: "1", footage, added: each(0, 500) }
  var lines = Set<Text>()
  for trim in every_save(hall.trim()) {
    now = hall.with_trim(trim)
    line = shot_changed(hall, now)
    expect not lines.has(line) and line.contains("“Hall”") and line.contains("“{trim.name}”")
    lines.add(line)

    real = [footage.length, footage.kept(), now.footage.length, now.footage.kept()]
    words = line.words().list()
    for i in 1..words.size {
      if words[i - 1] is "from" | "to" | "at" and words[i][0].is_digit() {
        expect real.any(length => length.with_commas() == words[i])
      }
    }
  }
}

test "no two saves of the music get the same line" {
  var saves: List<Cue> = [Cue {}]
  saves += saves.map(cue => Cue { ..cue, start: 5 })
  saves += saves.map(cue => Cue { ..cue, tempo: 121 })
  saves += saves.map(cue => Cue { ..cue, tolerance: 3 })
  saves += saves.map(cue => Cue { ..cue, beats_per_bar: 3 })
  saves += saves.map(cue => Cue { ..cue, slowest: 90 })
  saves += saves.map(cue => Cue { ..cue, fastest: 150 })
  saves += saves.map(cue => Cue { ..cue, changes: [change(8, 96)] })
  saves += saves.map(cue => Cue { ..cue, last_beat: 11 })
  was = each<Cue?>(none, saves[0], saves.last())
  expect Set.of(saves.map(cue => music_changed(was, cue))).size == saves.size
}
